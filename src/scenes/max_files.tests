// The limit on how many of a tenant's files have a position.
import file_details
import io
import server/scenarios { Peers, becomes_true, start_command, wait }
import /src/harness/collector { FakeCollector, stored }
import /src/harness/commands {
  SetAsideCounts, arguments, file_rows, refusal, ship, ship_acme, ship_and_count_set_aside,
  status_arguments,
}
import /src/harness/files { append, files_kept, on_machine, spool_names, too_large }
import /src/harness/limits { Removal, configure_acme, tiny }
import /src/harness/tables { FileRow, ReportRow, reported }
import /src/main { with_shipper }

with scenarios, Peers = FakeCollector {}

test "files beyond max_files wait, while those with positions and other tenants carry on" {
  with_shipper(() => {
    for name in ["a", "b", "c"] { append("acme", name, too_large(name)) }
    append("bolt", "log", too_large("d"))
    configure_acme(max_files: 2)
    expect ship_and_count_set_aside() == SetAsideCounts { exit_code: 1, acme: 2, bolt: 1 }
    expect files_kept("positions").size == 2

    for name in ["a", "b", "c"] { append("acme", name, "{name}\n") }
    configure_acme(max_files: each(1, 2))
    outcome = ship()
    expect outcome.exit_code == 1 and outcome.stderr.contains("max_files")
    expect stored("acme") == "a\nb\n" and files_kept("positions").size == 2

    configure_acme(max_files: 3)
    expect ship_and_count_set_aside() == SetAsideCounts { exit_code: 0, acme: 1, bolt: 0 }
    expect stored("acme") == "a\nb\nc\n"
  })
}

test "a wait for a position is logged once, and ends when a file is removed" {
  with_shipper(() => {
    configure_acme(max_files: 1)
    for name in ["a", "b", "c"] { append("acme", name, "{name}\n") }
    shipper = start_command(arguments())
    wait(1m)
    expect stored("acme") == "a\n"

    on_machine(() => io.remove("spool/acme/a"))
    expect becomes_true(1s, () => stored("acme") == "a\nb\n")
    wait(1m)
    [message] = shipper.stderr().lines() else panic("there should be one message")
    expect message.contains("acme") and message.contains("max_files")
  })
}

test "a file with no whole line takes no position, and an empty one doesn't wait for one" {
  with_shipper(() => {
    configure_acme(max_files: 1)
    for (name, text) in [("a", "half"), ("b", "b\n"), ("c", "")] { append("acme", name, text) }
    expect ship().exit_code == 0 and stored("acme") == "b\n"
  })
}

test "a log gets the only position, beside a hidden, an empty and a skipped file" {
  with_shipper(() => {
    append("acme", ".lock", "12345\n")
    append("acme", "error.log", "")
    append("acme", "old.gz", "garbage\n")
    append("acme", "two.log", "second\n")
    configure_acme(tiny, max_files: 1, skip_names: ["*.gz"])
    expect ship_acme() == ReportRow { set_aside: 1 }
  })
}

test "a skipped file that was never begun takes none of max_files" {
  with_shipper(() => {
    append("acme", "a.gz", "one\n")
    configure_acme(max_files: 1, skip_names: ["*.gz"])
    append("acme", "log", "two\n")
    outcome = ship()
    expect outcome.exit_code == 0 and outcome.stderr == "" and stored("acme") == "two\n"
    expect files_kept("positions").size == 1
  })
}

test "a log between two skipped files gets the only position, and bad patterns are refused" {
  with_shipper(() => {
    configure_acme(tiny, max_files: 1, skip_names: ["*.gz", "*.tmp"])
    append("acme", "a.gz", "garbage\n")
    append("acme", "app.log", "first\nsecond\n")
    append("acme", "z.tmp", "uploading\n")
    append("bolt", "app.log", "north\nab")
    outcome = ship()
    expect outcome.exit_code == 0
    expect reported(outcome.stdout, "acme") == ReportRow { set_aside: 2 }
    expect reported(outcome.stdout, "bolt") == ReportRow { set_aside: 1, unfinished: 1 }

    configure_acme(tiny, skip_names: if each(true, false) { ["*.gz", ""] } else { [] })
    expect refusal(each(status_arguments, "{arguments()} --once")).contains("skip_names")
  })
}

test "a begun log that's skipped keeps its position, so a new file waits and nothing is repeated" {
  with_shipper(() => {
    append("acme", "app.log", "one\n")
    _ = ship()
    configure_acme(max_files: 1, skip_names: ["app.log"])
    append("acme", "next.log", "two\n")
    outcome = ship()
    expect outcome.exit_code == 1 and outcome.stderr.contains("max_files")

    configure_acme(max_files: 2)
    expect ship().exit_code == 0 and stored("acme") == "one\ntwo\n"
  })
}

test "an operator stops a begun log, and the next one waits until max_files is raised" {
  with_shipper(() => {
    append("acme", "app.log", "first\nsecond\n")
    append("acme", "next.log", "third\n")
    configure_acme(tiny, max_files: 1, skip_names: ["next.log"])
    expect ship_acme() == ReportRow { set_aside: 2 }
    configure_acme(tiny, max_files: 1, skip_names: ["app.log"])
    expect ship_acme(exit_code: 1, error_has: "max_files") == ReportRow {}
    expect file_rows() == [
      FileRow { file: "acme/app.log", state: :skipped },
      FileRow { file: "acme/next.log", lines: 1, bytes: 6, state: :waiting },
    ]
    configure_acme(tiny, max_files: 2)
    expect ship_acme() == ReportRow { set_aside: 1 }
  })
}

test "one --once ships and removes more files than max_files, whatever other names they have" {
  with_shipper(() => {
    configure_acme(max_files: 1, remove_shipped: Removal { names: ["job-*"] })
    has_links = each(true, false)
    for name in ["job-1", "job-2", "job-3"] {
      append("acme", name, "{name}\n")
      if has_links {
        on_machine(() => file_details.make_hard_link("spool/acme/{name}", "./{name}"))
      }
    }

    append("acme", "job-", "")
    expect ship().exit_code == 0 and stored("acme") == "job-1\njob-2\njob-3\n"
    expect spool_names().is_empty()
      and files_kept("positions").size == if has_links { 1 } else { 0 }
  })
}

test "the room that a removal makes goes to the files that waited, in their order" {
  with_shipper(() => {
    configure_acme(max_files: 1, remove_shipped: Removal { names: ["job-*"] })
    append("acme", "job-held", "one\nt")
    _ = ship()
    oldest = each("job-old", "stays")
    for (name, text) in [(oldest, "old\n"), ("job-held", "wo\n"), ("job-new", "new\n")] {
      wait(1s)
      append("acme", name, text)
    }

    outcome = ship()
    expect outcome.stderr.count("max_files") == 1
    if oldest == "stays" {
      expect outcome.exit_code == 1 and stored("acme") == "one\ntwo\nold\n"
    } else {
      expect outcome.exit_code == 0 and stored("acme") == "one\ntwo\nold\nnew\n"
    }
  })
}
