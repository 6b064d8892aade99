// Which files remove_shipped removes, and when.
import file_details
import io
import system { FileTime }
import server/scenarios {
  FakeResponse, Peers, becomes_true, run_command, set_peer, start_command, wait, write_file,
}
import /src/harness/collector { FakeCollector, stored }
import /src/harness/commands {
  SetAsideCounts, arguments, file_rows, refusal, ship, ship_and_count_set_aside, status_arguments,
  status_of,
}
import /src/harness/files {
  append, files_kept, lines_set_aside, numbered, on_machine, spool_names, too_large,
}
import /src/harness/limits {
  Fleet, Limits, Removal, TenantLimits, configure_acme, remove_all, tiny, write_limits,
}
import /src/harness/tables { FileRow, ReportRow, StatusRow, reported }
import /src/main { with_shipper }

with scenarios, Peers = FakeCollector {}

test "just the shipped files that match are removed, and their positions go with them" {
  with_shipper(() => {
    for name in ["app.log", "app.log.2", ".app.log.3"] { append("acme", name, "one\n") }
    wait(1s)  // Files are ordered by their times.
    append("acme", "app.log.1", "older\nab")
    append("acme", "app.log.4", "x".repeat(30))
    append("acme", "app.log.5", "")
    append("acme", "app.log.6", "{too_large("a")}bad!\n")
    write_file("spool/acme/old.log.d/app.log.7", "")
    append("bolt", "app.log.1", "")
    on_machine(() => file_details.make_symlink("../bolt/app.log.1", "spool/acme/app.log.8"))
    if each(true, false) { expect ship().exit_code == 0 and spool_names().size == 9 }

    configure_acme(remove_shipped: Removal { names: ["*.log.*", "APP.*", "app.lo?"] })
    outcome = ship()
    expect outcome.exit_code == 0 and stored("acme") == "one\none\nolder\n"
    expect spool_names()
      == [".app.log.3", "app.log", "app.log.1", "app.log.4", "app.log.8", "old.log.d"]
    expect spool_names("bolt") == ["app.log.1"]
    expect outcome.stderr.lines().filter(line => line.contains("removed")).map(s => copy s).sorted()
      == ["2", "5", "6"].map(number => "\"acme\": removed app.log.{number}, which was shipped")
    expect files_kept("positions").size == 3 and lines_set_aside("acme").size == 3
  })
}

test "a file goes right after its last line is confirmed, though others have a backlog" {
  with_shipper(() => {
    configure_acme(remove_shipped: remove_all)
    append("acme", "a", "one\n")
    append("acme", "b", numbered("b", 100))
    Peers.answer_for_acme = FakeResponse { status: 503 }
    _ = start_command(arguments())
    wait(5s)
    expect spool_names() == ["a", "b"]
    Peers.answer_for_acme = none
    expect becomes_true(31s, () => stored("acme") == "one\n")
    wait(100ms)
    expect spool_names() == ["b"]
  })
}

test "a file that an earlier run shipped goes first, even if the collector is down" {
  with_shipper(() => {
    append("acme", "b", "one\n")
    _ = ship()
    append("acme", "a", "two\n")
    on_machine(() => {
      file_details.set_times("spool/acme/a", FileTime.from_seconds(0), FileTime.from_seconds(0))
    })

    configure_acme(remove_shipped: remove_all)
    set_peer("collector", :down)
    expect ship().exit_code == 1 and spool_names() == ["a"]
  })
}

test "a shipped file goes once it has a matching name, is old enough and has no writer" {
  with_shipper(() => {
    configure_acme(remove_shipped: Removal { names: ["log.*"], after_seconds: 60 })
    for name in ["log", "log.2", "log.3"] { append("acme", name, "{name}\n") }
    var writer: io.File? = on_machine(() => io.open_to_write("spool/acme/log.3"))
    _ = start_command(arguments())
    wait(59s)
    expect spool_names() == ["log", "log.2", "log.3"]
    wait(12s)
    expect spool_names() == ["log", "log.3"]

    on_machine(() => io.rename("spool/acme/log", "spool/acme/log.1"))
    wait(1s)
    expect spool_names() == ["log.3"]
    on_machine(() => if writer.take() is some(file) { file.close() })
    wait(11s)
    expect spool_names().is_empty() and stored("acme") == "log\nlog.2\nlog.3\n"
  })
}

test "a removal that fails is logged once, is tried again, and holds up no shipping" {
  with_shipper(() => {
    configure_acme(remove_shipped: Removal { names: ["a"] })
    for name in ["a", "b"] { append("acme", name, "{name}\n") }
    on_machine(() => {
      for path in ["spool", "spool/acme"] { file_details.chmod(system.any_path(path), 0o555) }
    })

    expect ship().exit_code == 1 and stored("acme") == "a\nb\n"

    shipper = start_command(arguments())
    wait(1m)
    expect shipper.stderr() == `"acme": can't remove a: "spool/acme/a": access is denied` + "\n"
    on_machine(() => file_details.chmod("spool/acme", 0o755))
    wait(11s)
    expect spool_names() == ["b"] and stored("acme") == "a\nb\n"
  })
}

test "removing one of a file's names doesn't ship it again under another" {
  with_shipper(() => {
    configure_acme(remove_shipped: Removal { names: ["log.*"] })
    append("acme", "log.1", "one\n")
    other: Path = if each(true, false) { "spool/acme/same" } else { "elsewhere" }
    on_machine(() => file_details.make_hard_link("spool/acme/log.1", other))
    for _ in 0..2 {
      expect ship().exit_code == 0 and not spool_names().has("log.1")
    }

    on_machine(() => io.rename(other, "spool/acme/log.2"))
    expect ship().exit_code == 0 and stored("acme") == "one\n"
    expect spool_names().is_empty() and files_kept("positions").is_empty()
  })
}

test "an operator sees what's removable, has it removed, and sees what's left" {
  with_shipper(() => {
    var limits = Limits { ..tiny, fleet: Fleet { ..tiny.fleet, lines_per_second: 3 } }
    limits.tenants["bolt"].lines_per_second = 100
    write_limits(limits)
    append("acme", "app.log", "first\nsecond\nthird\n")
    append("acme", "app.log.1", "older\nab")
    append("acme", "app.log.2", "oldest\n")
    append("bolt", "app.log", "north\nsouth\neast\nwest\n")
    append("bolt", "empty.log", "")
    expect ship_and_count_set_aside() == SetAsideCounts { exit_code: 0, acme: 5, bolt: 4 }

    rule = Removal { names: ["*.log.*", "APP.*", "app.lo?"] }
    limits.tenants["bolt"].remove_shipped = Removal { names: ["*"], after_seconds: 3600 }
    configure_acme(limits, remove_shipped: rule)
    expect file_rows() == [
      FileRow { file: "acme/app.log", state: :shipped },
      FileRow { file: "acme/app.log.1", bytes: 2, state: :unfinished },
      FileRow { file: "acme/app.log.2", state: :removable },
      FileRow { file: "bolt/app.log", state: :shipped },
      FileRow { file: "bolt/empty.log", state: :shipped },
    ]

    outcome = ship()
    expect outcome.exit_code == 0 and outcome.stderr.contains("app.log.2")
    expect reported(outcome.stdout, "acme") == ReportRow { unfinished: 1 }
    expect status_of("acme") == StatusRow { files: 2, shipped: 1, bytes: 2, set_aside: 5 }
    expect status_of("bolt") == StatusRow { files: 2, shipped: 2, set_aside: 4 }

    configure_acme(limits, remove_shipped: Removal { ..rule, after_seconds: -1 })
    expect refusal("{arguments()} --once").contains("after_seconds")
  })
}

test "a file whose line waits to be set aside isn't removed, and --status shows that line" {
  with_shipper(() => {
    fast = TenantLimits { lines_per_second: 100, burst: 100 }
    removing = TenantLimits { ..fast, remove_shipped: Removal { names: ["job-*"] } }
    write_limits(Limits {
      ..tiny,
      tenants: Map.of_pairs([
        ("cole", TenantLimits { ..removing, max_files: 1 }),
        ("bolt", TenantLimits { ..removing, max_set_aside_bytes: 4096 }),
        ("acme", fast),
      ]),
    })

    on_machine(() => io.rename("spool/acme", "spool/cole"))
    for (name, text) in [("1", "first\n"), ("2", "second\n"), ("3", "third\n"), ("", "")] {
      append("cole", "job-{name}", text)
    }

    append("bolt", "job-1", "fourth\nfifth\n")
    outcome = ship()
    expect outcome.exit_code == 1 and outcome.stderr.contains("max_set_aside_bytes")

    status = run_command(status_arguments)
    expect status.exit_code == 1 and status.stderr.contains("acme")
    expect status.stdout == """
      tenant  files  shipped  lines waiting  bytes waiting  catch-up  set aside
      cole        0        0              0              0        0s          3
      bolt        1        0              1              6        1s          1
      acme        0        0              0              0        0s          0


      """
  })
}
