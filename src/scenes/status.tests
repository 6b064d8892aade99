// What --status and --files show.
import file_details
import io
import system { FileTime }
import server/scenarios {
  CommandResult, FakeResponse, Peers, run_command, start_command, wait, write_file,
}
import /src/harness/collector { FakeCollector }
import /src/harness/commands {
  arguments, at_each_file_operation, file_rows, ship, status_arguments, status_of,
}
import /src/harness/files { all_files, append, files_kept, on_machine, too_large }
import /src/harness/limits {
  Fleet, Limits, Removal, configure_acme, remove_all, usual, write_limits,
}
import /src/harness/tables { FileRow, StatusRow }
import /src/main { with_shipper }

with scenarios, Peers = FakeCollector {}

test "--status shows each tenant's backlog, and makes no state folder" {
  with_shipper(() => {
    write_limits(Limits { ..usual, fleet: Fleet { ..usual.fleet, lines_per_second: 3 } })
    append("acme", "app.log", "first\nsecond\nthird\n")
    append("acme", "app.log.1", "older\nab")
    append("acme", "app.log.2", "oldest\n")
    for path in [".app.log.3", "old/app.log.4"] { write_file("spool/acme/{path}", "no\n") }
    append("bolt", "app.log", "north\nsouth\neast\nwest\n")
    append("bolt", "empty.log", "")
    before = all_files()
    stdout = """
      tenant  files  shipped  lines waiting  bytes waiting  catch-up  set aside
      acme        3        0              5             34        3s          0
      bolt        2        1              4             22        2s          0


      """
    expect run_command(status_arguments) == CommandResult { stdout }
    expect all_files() == before

    append("bolt", "app.log", too_large("x"))
    _ = ship()
    expect status_of("acme") == StatusRow { files: 3, shipped: 2, bytes: 2 }
    expect status_of("bolt") == StatusRow { files: 2, shipped: 2, set_aside: 1 }
  })
}

test "--status works beside a running shipper, and an unconfirmed batch is waiting" {
  with_shipper(() => {
    append("acme", "log", "one\n")
    _ = start_command(arguments())
    wait(3s)
    expect status_of("acme") == StatusRow { files: 1, shipped: 1 }

    Peers.answer_for_acme = FakeResponse { status: 503 }
    append("acme", "log", "two\nthree\n")
    wait(3s)
    expect status_of("acme") == StatusRow { files: 1, lines: 2, bytes: 10, catch_up: 1s }
  })
}

test "all of a file is waiting if it would be shipped from its beginning again" {
  with_shipper(() => {
    append("acme", "log", "one\ntwo\n")
    _ = ship()
    (text, expected) = each(
      ("uno\ndos\n", StatusRow { files: 1, lines: 2, bytes: 8, catch_up: 1s }),
      ("one\n", StatusRow { files: 1, lines: 1, bytes: 4, catch_up: 1s }),
      ("", StatusRow { files: 1, shipped: 1 }),
    )
    on_machine(() => io.open_to_write("spool/acme/log").resize(0))
    append("acme", "log", text)
    expect status_of("acme") == expected
  })
}

test "--status finds the position of a file that has come back, and leaves it as it is" {
  with_shipper(() => {
    append("acme", "log", "one\n")
    _ = ship()
    on_machine(() => io.rename("spool/acme/log", "away"))
    _ = ship()
    on_machine(() => io.rename("away", "spool/acme/log"))
    write_file("state/acme/positions/.left-by-a-crash", "")
    before = all_files()
    expect status_of("acme") == StatusRow { files: 1, shipped: 1 }
    expect all_files() == before
  })
}

test "--status adds up the lines of a file with two names once" {
  with_shipper(() => {
    append("acme", "log", "one\n")
    on_machine(() => file_details.make_hard_link("spool/acme/log", "spool/acme/same"))
    expect status_of("acme") == StatusRow { files: 2, lines: 1, bytes: 4, catch_up: 1s }
  })
}

test "--status names what it can't read, leaves that out and exits with 1" {
  with_shipper(() => {
    append("acme", "a", too_large("a"))
    _ = ship()
    append("acme", "b", "b\n")
    position = "state/acme/positions/{files_kept("positions")[0].name}"
    (path, expected) = each(
      ("spool/acme", StatusRow { set_aside: 1 }),
      ("spool/acme/b", StatusRow { files: 1, shipped: 1, set_aside: 1 }),
      ("state/acme/positions", StatusRow { set_aside: 1 }),
      (position, StatusRow { files: 1, lines: 1, bytes: 2, catch_up: 1s, set_aside: 1 }),
      (
        "state/acme/set-aside",
        StatusRow { files: 2, shipped: 1, lines: 1, bytes: 2, catch_up: 1s },
      ),
    )
    if path == position and each(true, false) {
      write_file(path, "damaged")
    } else {
      on_machine(() => file_details.chmod(system.any_path(path), 0))
    }

    expect status_of("acme", exit_code: 1) == expected
    expect run_command(status_arguments).stderr.contains(path)
  })
}

test "a rotation at any moment of a --status hides no backlog" {
  with_shipper(() => {
    append("acme", "log", "one\n")
    (row, _) = at_each_file_operation(
      40,
      () => status_of("acme"),
      () => {
        on_machine(() => io.rename("spool/acme/log", "spool/acme/log.1"))
        append("acme", "log", "")
      },
    )

    expect row == StatusRow { files: 1, lines: 1, bytes: 4, catch_up: 1s }
      or row == StatusRow { files: 2, shipped: 1, lines: 1, bytes: 4, catch_up: 1s }
  })
}

test "--status never calls a file shipped that has replaced a shipped one of its size and time" {
  with_shipper(() => {
    at_epoch = FileTime.from_seconds(0)
    append("acme", "1.log", "job 1 ok\n")
    on_machine(() => file_details.set_times("spool/acme/1.log", at_epoch, at_epoch))
    _ = ship()
    wait(1m)
    (rows, _) = at_each_file_operation(60, file_rows, () => {
      on_machine(() => io.remove("spool/acme/1.log"))
      append("acme", "2.log", "job 2 ok\n")
      on_machine(() => file_details.set_times("spool/acme/2.log", at_epoch, at_epoch))
    })

    expect rows == [FileRow { file: "acme/1.log", state: :shipped }]
      or rows == [FileRow { file: "acme/2.log", lines: 1, bytes: 9, state: :waiting }]
  })
}

test "--files shows each spool file's state" {
  with_shipper(() => {
    append("acme", "app.log", "first\n")
    append("acme", "app.log.1", "older\nab")
    append("acme", "app.log.2", "oldest\n")
    append("acme", "app.log.3", "x".repeat(30))
    append("bolt", "empty.log.1", "")
    _ = ship()
    append("bolt", "app.log", "north\nsou")
    configure_acme(remove_shipped: Removal { names: ["*.log.*", "APP.*", "app.lo?"] })
    before = all_files()
    stdout = """
      file              lines waiting  bytes waiting       state
      acme/app.log                  0              0     shipped
      acme/app.log.1                0              2  unfinished
      acme/app.log.2                0              0   removable
      acme/app.log.3                0              0  unfinished
      bolt/app.log                  1              9     waiting
      bolt/empty.log.1              0              0     shipped


      """
    expect run_command("{status_arguments} --files") == CommandResult { stdout }
    expect all_files() == before
  })
}

test "a file isn't removable while it's too young, or open for writing" {
  with_shipper(() => {
    configure_acme(remove_shipped: Removal { names: ["*"], after_seconds: 60 })
    append("acme", "log", "")
    wait(59s)
    expect file_rows() == [FileRow { file: "acme/log", state: :shipped }]
    wait(1s)
    expect file_rows() == [FileRow { file: "acme/log", state: :removable }]
    writer = on_machine(() => io.open_to_write("spool/acme/log"))
    expect file_rows() == [FileRow { file: "acme/log", state: :shipped }]
    on_machine(() => writer.add("still open"))
  })
}

test "--files goes by the names' bytes, and no name can break its table" {
  with_shipper(() => {
    for name in ["a\nb", "a", "B", "é", system.decode_file_name([0x80])] {
      append("acme", name, "")
    }

    expect file_rows().map(row => row.file) == ["acme/B", "acme/a", "acme/a�b", "acme/�", "acme/é"]
  })
}

test "--status leaves a skipped file out of every count, and --files shows it as skipped" {
  with_shipper(() => {
    append("acme", "shipped.gz", "one\n")
    _ = ship()
    write_file("state/acme/positions/{files_kept("positions")[0].name}", "damaged")
    for name in ["locked.gz", "log", ".shipper-removing-old.gz"] { append("acme", name, "two\n") }
    on_machine(() => {
      file_details.chmod("spool/acme/locked.gz", 0)
      file_details.make_hard_link("spool/acme/log", "spool/acme/same.gz")
      io.make_folders("spool/acme/folder.gz")
    })

    configure_acme(remove_shipped: remove_all, skip_names: ["*.gz"])
    before = all_files()
    expect status_of("acme") == StatusRow { files: 1, lines: 1, bytes: 4, catch_up: 1s }
    expect file_rows() == [
      FileRow { file: "acme/locked.gz", state: :skipped },
      FileRow { file: "acme/log", lines: 1, bytes: 4, state: :waiting },
      FileRow { file: "acme/old.gz", state: :skipped },
      FileRow { file: "acme/same.gz", state: :skipped },
      FileRow { file: "acme/shipped.gz", state: :skipped },
    ]

    expect all_files() == before and run_command(status_arguments).stderr == ""
  })
}
