// Files whose names match skip_names.
import file_details
import io
import server/scenarios {
  CommandResult, Peers, becomes_true, read_file, run_command, set_peer, start_command, wait,
  write_file,
}
import /src/harness/collector { FakeCollector, stored }
import /src/harness/commands {
  SetAsideCounts, arguments, file_rows, ship, ship_acme, ship_and_count_set_aside, status_arguments,
  status_of,
}
import /src/harness/files {
  append, files_kept, numbered, on_machine, spool_entries, spool_names, too_large,
}
import /src/harness/limits { configure_acme, remove_all, tiny, usual, write_limits }
import /src/harness/tables { FileRow, ReportRow, StatusRow, reported }
import /src/main { with_shipper }

with scenarios, Peers = FakeCollector {}

test "a skipped file isn't shipped, reported, logged or removed, and other tenants' are shipped" {
  with_shipper(() => {
    configure_acme(remove_shipped: each(none, remove_all), skip_names: ["*.gz", "*.tmp"])
    append("acme", "a.gz", "one\n{too_large("x")}half")
    append("acme", "empty.gz", "")
    append("acme", "locked.tmp", "two\n")
    on_machine(() => file_details.chmod("spool/acme/locked.tmp", 0))
    append("bolt", "a.gz", "three\n")
    before = spool_entries()

    outcome = ship()
    expect outcome.exit_code == 0 and outcome.stderr == ""
    expect reported(outcome.stdout, "acme") == ReportRow {}
    expect stored("acme") == "" and stored("bolt") == "three\n"
    expect spool_entries() == before and files_kept("positions").is_empty()
  })
}

test "a file is shipped once it's renamed, or its pattern is taken out" {
  with_shipper(() => {
    configure_acme(skip_names: ["*.gz", "*.tmp"])
    append("acme", "a.gz", "one\n")
    append("acme", "upload.tmp", "two\n")
    shipper = start_command(arguments())
    wait(15s)
    expect stored("acme") == ""
    on_machine(() => io.rename("spool/acme/upload.tmp", "spool/acme/upload.log"))
    expect becomes_true(1s, () => stored("acme") == "two\n")

    shipper.signal(:term)
    expect shipper.wait_for_exit(1s) == 143 and shipper.stderr() == ""
    configure_acme(skip_names: ["*.tmp"])
    expect ship().exit_code == 0 and stored("acme") == "two\none\n"
  })
}

test "a file that's skipped for days carries on from its position, and isn't unfinished meanwhile" {
  with_shipper(() => {
    append("acme", "log.1", "one\ntw")
    expect reported(ship().stdout, "acme").unfinished == 1
    configure_acme(skip_names: ["*.1"])
    expect reported(ship().stdout, "acme").unfinished == 0

    append("acme", "log.1", "o\n")
    wait(49h)
    expect ship().exit_code == 0 and stored("acme") == "one\n"
    on_machine(() => io.rename("spool/acme/log.1", "spool/acme/log.2"))
    expect ship().exit_code == 0 and stored("acme") == "one\ntwo\n"
  })
}

test "a file with a skipped name is still shipped and removed under its other one" {
  with_shipper(() => {
    configure_acme(remove_shipped: remove_all, skip_names: ["*.gz"])
    append("acme", "log", "one\n")
    on_machine(() => file_details.make_hard_link("spool/acme/log", "spool/acme/a.gz"))
    expect ship().exit_code == 0 and stored("acme") == "one\n" and spool_names() == ["a.gz"]
    write_limits(usual)
    expect ship().exit_code == 0 and stored("acme") == "one\n"
  })
}

test "an operator tries some patterns, ships with them, and takes one out" {
  with_shipper(() => {
    configure_acme(tiny, skip_names: ["*.gz", "*.tmp"])
    append("acme", "app.log", "first\nsecond\n")
    append("acme", "app.log.2.gz", "garbage\nmore")
    append("acme", "empty.gz", "")
    append("acme", "upload.tmp", "uploading\n")
    append("acme", "OLD.GZ", "upper\n")
    append("acme", "x.gz.log", "inner\n")
    append("acme", ".hidden.gz", "hidden\n")
    append("bolt", "app.log.2.gz", "north\n")
    expect status_of("acme") == StatusRow { files: 3, lines: 4, bytes: 25, catch_up: 2s }
    expect status_of("bolt") == StatusRow { files: 1, lines: 1, bytes: 6, catch_up: 1s }
    stdout = """
      file               lines waiting  bytes waiting    state
      acme/OLD.GZ                    1              6  waiting
      acme/app.log                   2             13  waiting
      acme/app.log.2.gz              0              0  skipped
      acme/empty.gz                  0              0  skipped
      acme/upload.tmp                0              0  skipped
      acme/x.gz.log                  1              6  waiting
      bolt/app.log.2.gz              1              6  waiting


      """
    expect run_command("{status_arguments} --files") == CommandResult { stdout }

    configure_acme(tiny, remove_shipped: remove_all, skip_names: ["*.gz", "*.tmp"])
    expect ship_and_count_set_aside() == SetAsideCounts { exit_code: 0, acme: 4, bolt: 1 }
    expect file_rows() == [
      FileRow { file: "acme/app.log.2.gz", state: :skipped },
      FileRow { file: "acme/empty.gz", state: :skipped },
      FileRow { file: "acme/upload.tmp", state: :skipped },
      FileRow { file: "bolt/app.log.2.gz", state: :shipped },
    ]

    configure_acme(tiny, skip_names: ["*.gz"])
    expect ship_and_count_set_aside() == SetAsideCounts { exit_code: 0, acme: 1, bolt: 0 }
  })
}

test "an operator stops a log halfway, and it carries on when the pattern is taken out" {
  with_shipper(() => {
    append("acme", "debug.log", "first\nsecond\nthird\n")
    configure_acme(tiny, max_set_aside_bytes: 4096)
    expect ship_acme(exit_code: 1, error_has: "max_set_aside_bytes") == ReportRow { set_aside: 1 }
    configure_acme(tiny, skip_names: ["debug.*"])
    expect ship_acme() == ReportRow {}
    write_limits(tiny)
    expect ship_acme() == ReportRow { set_aside: 2 }
  })
}

test "a log that's renamed to a skipped name halfway is finished, and isn't removed" {
  with_shipper(() => {
    configure_acme(remove_shipped: remove_all, skip_names: ["*.log.1"])
    append("acme", "app.log", numbered("a", 10))
    shipper = start_command(arguments())
    wait(2s)
    shipper.signal(each(:term, :kill))
    _ = shipper.wait_for_exit(1s)
    expect stored("acme") == numbered("a", 3)

    on_machine(() => io.rename("spool/acme/app.log", "spool/acme/app.log.1"))
    expect status_of("acme") == StatusRow { files: 1, lines: 7, bytes: 21, catch_up: 4s }
    expect file_rows() == [FileRow { file: "acme/app.log.1", lines: 7, bytes: 21, state: :waiting }]
    expect ship().exit_code == 0 and stored("acme") == numbered("a", 10)
    expect status_of("acme") == StatusRow { files: 1, shipped: 1 }
    expect file_rows() == [FileRow { file: "acme/app.log.1", state: :shipped }]
  })
}

test "a log is begun once its first batch is on its way, even if that's never confirmed" {
  with_shipper(() => {
    configure_acme(skip_names: ["*.1"])
    append("acme", "log", "one\n")
    set_peer("collector", :status(503))
    _ = ship()
    set_peer("collector", :ok)
    on_machine(() => io.rename("spool/acme/log", "spool/acme/log.1"))
    expect file_rows() == [FileRow { file: "acme/log.1", lines: 1, bytes: 4, state: :waiting }]
    expect ship().exit_code == 0 and stored("acme") == "one\n"
  })
}

test "a file that would begin again goes by its skipped name, whether it's rewritten or new" {
  with_shipper(() => {
    configure_acme(skip_names: ["*.1"])
    append("acme", "log", "one\n")
    if each(true, false) { set_peer("collector", :status(503)) }
    _ = ship()
    set_peer("collector", :ok)
    on_machine(() => if each(true, false) {
      io.remove("spool/acme/log")
    } else {
      io.rename("spool/acme/log", "spool/acme/log.1")
      io.open_to_write("spool/acme/log.1").resize(0)
    })

    append("acme", "log.1", "uno\ndos\nhalf")
    expect file_rows() == [FileRow { file: "acme/log.1", state: :skipped }]
    outcome = ship()
    expect outcome.exit_code == 0 and outcome.stderr == "" and not stored("acme").contains("uno")
    expect reported(outcome.stdout, "acme") == ReportRow {}
  })
}

test "a copy that's written over a begun log during its turn isn't shipped under a skipped name" {
  with_shipper(() => {
    configure_acme(skip_names: ["*.1"])
    append("acme", "log", "one\n")
    _ = ship()
    on_machine(() => io.rename("spool/acme/log", "spool/acme/log.1"))
    append("acme", "log.1", numbered("a", 30))
    shipper = start_command("{arguments()} --once")
    wait(1s)
    on_machine(() => io.open_to_write("spool/acme/log.1").write_at(0, numbered("copy", 30)))
    expect shipper.wait_for_exit(1m) == 0 and not stored("acme").contains("copy")
  })
}

test "a position from before names were saved carries on, and gets the name of its next batch" {
  with_shipper(() => {
    append("acme", "log", "one\n")
    _ = ship()
    path = "state/acme/positions/{files_kept("positions")[0].name}"
    saved = read_file(path) else panic("it has a position")
    (earlier_fields, some(_)) = saved.cut_text(`,"begun_as"`) else panic("the name comes last")
    write_file(path, earlier_fields + "}")

    configure_acme(skip_names: ["*.1"])
    append("acme", "log", "two\n")
    _ = ship()
    append("acme", "log", "three\n")
    on_machine(() => io.rename("spool/acme/log", "spool/acme/log.1"))
    expect ship().exit_code == 0 and stored("acme") == "one\ntwo\nthree\n"
  })
}
