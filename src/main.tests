// Runs the real main on a simulated machine, against a fake collector. The tests here are of its
// command line. The rest are in scenes/, by subject, and what they share is in harness/.
import file_details
import io
import json
import system { FileTime }
import server/scenarios {
  FakeResponse, Peers, becomes_true, peer_address, power_loss, read_file, run_command, set_peer,
  start_command, wait, write_file,
}
import ./harness/collector { FakeCollector, stored }
import ./harness/commands {
  SetAsideCounts, arguments, at_each_file_operation, file_rows, refusal, ship,
  ship_and_count_set_aside, signal_at_each_file_operation, status_arguments, status_of,
}
import ./harness/files {
  append, files_kept, lines_set_aside, numbered, on_machine, spool_names, too_large,
}
import ./harness/limits {
  Fleet, Limits, Removal, TenantLimits, configure_acme, remove_all, tiny, usual, write_limits,
}
import ./harness/tables { FileRow, ReportRow, StatusRow, reported }

with scenarios, Peers = FakeCollector {}

// Runs a scene on a machine that has the usual config, and an empty folder for each tenant.
pub fn with_shipper(scene: fn()) {
  config = json.encode(usual)
  files: [(Str, [u8])] = [("limits", config), ("spool/acme/.keep", ""), ("spool/bolt/.keep", "")]
  _ = peer_address("collector")
  scenarios.run(main, autostart: false, files: files, scene)
}

test "it refuses to start with a bad setting, or beside another shipper" {
  with_shipper(() => {
    expect refusal(arguments().replace("limits", "absent")).contains("no such file")
    expect refusal(arguments().replace("http", "ftp")).contains("an http or https URL")
    expect refusal(arguments().replace("--state state", "--state spool/acme")).contains("inside")
    expect refusal(arguments().replace("--state state", "--state .")).contains("inside")

    append("acme", "log", numbered("a", 10))
    first = start_command("{arguments()} --once")
    wait(1s)
    expect refusal(arguments()) == "shipper: another shipper is using state\n"
    expect first.wait_for_exit(1m) == 0

    configure_acme(burst: 0)
    expect refusal(arguments()).contains("tenants.acme.burst")
  })
}

test "--status doesn't go with --once, --files needs it, and only it needs no collector" {
  with_shipper(() => {
    expect refusal("{arguments()} --files").contains("--files needs --status")
    expect refusal("{status_arguments} --once").contains("--once")
    expect refusal(status_arguments.replace("--status", "--once")).contains("--collector is needed")
    expect run_command("{arguments()} --status").exit_code == 0
  })
}

test "just the shipped files that match are removed, and their positions go with them" {
  with_shipper(() => {
    for name in ["app.log", "app.log.2", ".app.log.3"] { append("acme", name, "one\n") }
    wait(1s)  // Files are ordered by their times.
    append("acme", "app.log.1", "older\nab")
    append("acme", "app.log.4", "x".repeat(30))
    append("acme", "app.log.5", "")
    append("acme", "app.log.6", "{too_large("a")}bad!\n")
    write_file("spool/acme/old.log.d/app.log.7", "")
    append("bolt", "app.log.1", "")
    on_machine(() => file_details.make_symlink("../bolt/app.log.1", "spool/acme/app.log.8"))
    if each(true, false) { expect ship().exit_code == 0 and spool_names().size == 9 }

    configure_acme(remove_shipped: Removal { names: ["*.log.*", "APP.*", "app.lo?"] })
    outcome = ship()
    expect outcome.exit_code == 0 and stored("acme") == "one\none\nolder\n"
    expect spool_names()
      == [".app.log.3", "app.log", "app.log.1", "app.log.4", "app.log.8", "old.log.d"]
    expect spool_names("bolt") == ["app.log.1"]
    expect outcome.stderr.lines().filter(line => line.contains("removed")).map(s => copy s).sorted()
      == ["2", "5", "6"].map(number => "\"acme\": removed app.log.{number}, which was shipped")
    expect files_kept("positions").size == 3 and lines_set_aside("acme").size == 3
  })
}

test "a file goes right after its last line is confirmed, though others have a backlog" {
  with_shipper(() => {
    configure_acme(remove_shipped: remove_all)
    append("acme", "a", "one\n")
    append("acme", "b", numbered("b", 100))
    Peers.answer_for_acme = FakeResponse { status: 503 }
    _ = start_command(arguments())
    wait(5s)
    expect spool_names() == ["a", "b"]
    Peers.answer_for_acme = none
    expect becomes_true(31s, () => stored("acme") == "one\n")
    wait(100ms)
    expect spool_names() == ["b"]
  })
}

test "a file that an earlier run shipped goes first, even if the collector is down" {
  with_shipper(() => {
    append("acme", "b", "one\n")
    _ = ship()
    append("acme", "a", "two\n")
    on_machine(() => {
      file_details.set_times("spool/acme/a", FileTime.from_seconds(0), FileTime.from_seconds(0))
    })

    configure_acme(remove_shipped: remove_all)
    set_peer("collector", :down)
    expect ship().exit_code == 1 and spool_names() == ["a"]
  })
}

test "a shipped file goes once it has a matching name, is old enough and has no writer" {
  with_shipper(() => {
    configure_acme(remove_shipped: Removal { names: ["log.*"], after_seconds: 60 })
    for name in ["log", "log.2", "log.3"] { append("acme", name, "{name}\n") }
    var writer: io.File? = on_machine(() => io.open_to_write("spool/acme/log.3"))
    _ = start_command(arguments())
    wait(59s)
    expect spool_names() == ["log", "log.2", "log.3"]
    wait(12s)
    expect spool_names() == ["log", "log.3"]

    on_machine(() => io.rename("spool/acme/log", "spool/acme/log.1"))
    wait(1s)
    expect spool_names() == ["log.3"]
    on_machine(() => if writer.take() is some(file) { file.close() })
    wait(11s)
    expect spool_names().is_empty() and stored("acme") == "log\nlog.2\nlog.3\n"
  })
}

test "a removal that fails is logged once, is tried again, and holds up no shipping" {
  with_shipper(() => {
    configure_acme(remove_shipped: Removal { names: ["a"] })
    for name in ["a", "b"] { append("acme", name, "{name}\n") }
    on_machine(() => {
      for path in ["spool", "spool/acme"] { file_details.chmod(system.any_path(path), 0o555) }
    })

    expect ship().exit_code == 1 and stored("acme") == "a\nb\n"

    shipper = start_command(arguments())
    wait(1m)
    expect shipper.stderr() == `"acme": can't remove a: "spool/acme/a": access is denied` + "\n"
    on_machine(() => file_details.chmod("spool/acme", 0o755))
    wait(11s)
    expect spool_names() == ["b"] and stored("acme") == "a\nb\n"
  })
}

test "removing one of a file's names doesn't ship it again under another" {
  with_shipper(() => {
    configure_acme(remove_shipped: Removal { names: ["log.*"] })
    append("acme", "log.1", "one\n")
    other: Path = if each(true, false) { "spool/acme/same" } else { "elsewhere" }
    on_machine(() => file_details.make_hard_link("spool/acme/log.1", other))
    for _ in 0..2 {
      expect ship().exit_code == 0 and not spool_names().has("log.1")
    }

    on_machine(() => io.rename(other, "spool/acme/log.2"))
    expect ship().exit_code == 0 and stored("acme") == "one\n"
    expect spool_names().is_empty() and files_kept("positions").is_empty()
  })
}

type Meddling = rotate | append_line | replace_with_folder

test "whatever happens to its name during a removal, no line is lost or repeated" {
  set_time_limit(120s)
  with_shipper(() => {
    append("acme", "log.1", "one\n")
    _ = ship()
    configure_acme(remove_shipped: Removal { names: ["log.1"] })
    meddling = each(Meddling.all)
    (_, has_meddled) = at_each_file_operation(110, ship, () => {
      if meddling is not :append_line and read_file("spool/acme/log.1") is not none {
        on_machine(() => io.rename("spool/acme/log.1", "spool/acme/log.2"))
      }

      if meddling is :replace_with_folder {
        on_machine(() => io.make_folders("spool/acme/log.1"))
      } else {
        append("acme", "log.1", "two\n")
      }
    })

    if not has_meddled { return }
    expect ship().exit_code == 0
    if meddling is :replace_with_folder {
      expect stored("acme") == "one\n" and spool_names().has("log.1")
    } else {
      expect stored("acme") == "one\ntwo\n"
    }

    expect spool_names().all(name => name is "log.1" | "log.2")
  })
}

test "whatever fails during removals, each line is stored once, and each file goes in the end" {
  set_time_limit(120s)
  with_shipper(() => {
    write_file("spool/acme/a", "a\n")
    _ = ship()
    write_file("spool/acme/b", "b\n")
    write_file("spool/acme/c", "half")
    configure_acme(remove_shipped: remove_all)
    _ = simulate(ship)

    expect ship().exit_code == 0 and stored("acme") == "a\nb\n" and spool_names() == ["c"]
    power_loss()
    expect ship().exit_code == 0 and stored("acme") == "a\nb\n" and spool_names() == ["c"]
  })
}

test "a file that a kill left hidden is shown by its name, and put back if it can't be removed" {
  with_shipper(() => {
    append("acme", ".shipper-removing-log", "one\n")
    expect file_rows() == [FileRow { file: "acme/log", lines: 1, bytes: 4, state: :waiting }]
    if each(true, false) {
      configure_acme(remove_shipped: Removal { names: ["log"], after_seconds: 60 })
    }

    if each(true, false) {
      expect ship().exit_code == 0 and stored("acme") == "one\n" and spool_names() == ["log"]
    } else {
      wait(1s)
      append("acme", "log", "two\n")
      append("acme", "log.kept-1", "")
      expect ship().exit_code == 0 and stored("acme") == "one\ntwo\n"
      expect spool_names() == ["log", "log.kept-1", "log.kept-2"]
    }
  })
}

test "a signal or a kill at any moment of a removal loses nothing, though the name is used again" {
  set_time_limit(120s)
  with_shipper(() => {
    append("acme", "log", "one\n")
    _ = ship()
    configure_acme(remove_shipped: Removal { names: ["log"] })
    is_killed = each(true, false)
    signal_at_each_file_operation(110, if is_killed { :kill } else { :term })
    if not is_killed {
      expect spool_names() == if files_kept("positions").is_empty() { [] } else { ["log"] }
    }

    append("acme", "log", "two\n")
    expect ship().exit_code == 0 and stored("acme") == "one\ntwo\n" and spool_names().is_empty()
  })
}

test "an operator sees what's removable, has it removed, and sees what's left" {
  with_shipper(() => {
    var limits = Limits { ..tiny, fleet: Fleet { ..tiny.fleet, lines_per_second: 3 } }
    limits.tenants["bolt"].lines_per_second = 100
    write_limits(limits)
    append("acme", "app.log", "first\nsecond\nthird\n")
    append("acme", "app.log.1", "older\nab")
    append("acme", "app.log.2", "oldest\n")
    append("bolt", "app.log", "north\nsouth\neast\nwest\n")
    append("bolt", "empty.log", "")
    expect ship_and_count_set_aside() == SetAsideCounts { exit_code: 0, acme: 5, bolt: 4 }

    rule = Removal { names: ["*.log.*", "APP.*", "app.lo?"] }
    limits.tenants["bolt"].remove_shipped = Removal { names: ["*"], after_seconds: 3600 }
    configure_acme(limits, remove_shipped: rule)
    expect file_rows() == [
      FileRow { file: "acme/app.log", state: :shipped },
      FileRow { file: "acme/app.log.1", bytes: 2, state: :unfinished },
      FileRow { file: "acme/app.log.2", state: :removable },
      FileRow { file: "bolt/app.log", state: :shipped },
      FileRow { file: "bolt/empty.log", state: :shipped },
    ]

    outcome = ship()
    expect outcome.exit_code == 0 and outcome.stderr.contains("app.log.2")
    expect reported(outcome.stdout, "acme") == ReportRow { unfinished: 1 }
    expect status_of("acme") == StatusRow { files: 2, shipped: 1, bytes: 2, set_aside: 5 }
    expect status_of("bolt") == StatusRow { files: 2, shipped: 2, set_aside: 4 }

    configure_acme(limits, remove_shipped: Removal { ..rule, after_seconds: -1 })
    expect refusal("{arguments()} --once").contains("after_seconds")
  })
}

test "a file whose line waits to be set aside isn't removed, and --status shows that line" {
  with_shipper(() => {
    fast = TenantLimits { lines_per_second: 100, burst: 100 }
    removing = TenantLimits { ..fast, remove_shipped: Removal { names: ["job-*"] } }
    write_limits(Limits {
      ..tiny,
      tenants: Map.of_pairs([
        ("cole", TenantLimits { ..removing, max_files: 1 }),
        ("bolt", TenantLimits { ..removing, max_set_aside_bytes: 4096 }),
        ("acme", fast),
      ]),
    })

    on_machine(() => io.rename("spool/acme", "spool/cole"))
    for (name, text) in [("1", "first\n"), ("2", "second\n"), ("3", "third\n"), ("", "")] {
      append("cole", "job-{name}", text)
    }

    append("bolt", "job-1", "fourth\nfifth\n")
    outcome = ship()
    expect outcome.exit_code == 1 and outcome.stderr.contains("max_set_aside_bytes")

    status = run_command(status_arguments)
    expect status.exit_code == 1 and status.stderr.contains("acme")
    expect status.stdout == """
      tenant  files  shipped  lines waiting  bytes waiting  catch-up  set aside
      cole        0        0              0              0        0s          3
      bolt        1        0              1              6        1s          1
      acme        0        0              0              0        0s          0


      """
  })
}

// This disk keeps no creation times, and gives a removed file's inode to the next new one.
test "after a kill during a removal, a new file with the same inode and lines is shipped" {
  set_time_limit(120s)
  with_shipper(() => {
    write_file("spool/acme/a", "done\n")
    _ = ship()
    configure_acme(remove_shipped: remove_all)
    signal_at_each_file_operation(130, :kill)
    if each(true, false) { power_loss() }
    write_file("spool/acme/b", "done\n")
    expect ship().exit_code == 0 and stored("acme") == "done\ndone\n" and spool_names().is_empty()
  })
}

test "a kill and a power cut repeat nothing of a removed file whose other name is skipped" {
  set_time_limit(120s)
  with_shipper(() => {
    write_file("spool/acme/a", "one\n")
    _ = ship()
    on_machine(() => file_details.make_hard_link("spool/acme/a", "spool/acme/a.gz"))
    write_file("spool/acme/b", "two\n")
    on_machine(() => io.sync("spool/acme"))
    configure_acme(max_files: 1, remove_shipped: Removal { names: ["a"] }, skip_names: ["*.gz"])
    signal_at_each_file_operation(200, :kill)
    expect ship().exit_code == 1  // The file still has the only position, under its other name.
    power_loss()
    configure_acme(max_files: 2, remove_shipped: Removal { names: ["a"] }, skip_names: ["*.gz"])
    expect ship().exit_code == 0 and stored("acme") == "one\ntwo\n"
    expect spool_names() == ["a.gz", "b"]
  })
}

test "a file that a kill left hidden is put back with no message, if it's now skipped" {
  with_shipper(() => {
    append("acme", "a.gz", "one\n")
    _ = ship()
    on_machine(() => io.rename("spool/acme/a.gz", "spool/acme/.shipper-removing-a.gz"))
    (pattern, is_taken, names) = each(
      ("*.gz", false, "a.gz"),
      ("a.*", true, "a.gz a.gz.kept-1"),
      ("*.gz", true, "a.gz kept-1.a.gz"),
      ("a.gz", true, ".shipper-removing-a.gz a.gz"),
    )
    if is_taken { append("acme", "a.gz", "two\n") }
    configure_acme(remove_shipped: remove_all, skip_names: [pattern])

    outcome = ship()
    expect outcome.exit_code == 0 and outcome.stderr == ""
    expect spool_names().join(" ") == names and stored("acme") == "one\n"
  })
}

test "a file with lines to ship is never put back under a name that's skipped" {
  with_shipper(() => {
    append("acme", ".shipper-removing-a.log", "one\n")
    wait(1s)
    append("acme", "a.log", "two\n")
    if each(true, false) {
      configure_acme(skip_names: ["*.log.*", ".*"])
      expect ship().exit_code == 0 and stored("acme") == "one\ntwo\n"
      expect spool_names() == ["a.log", "kept-1.a.log"]
    } else {
      configure_acme(skip_names: ["*-*"])
      outcome = ship()
      expect outcome.exit_code == 1 and outcome.stderr.contains("can't remove a.log")
      on_machine(() => io.remove("spool/acme/a.log"))
      expect ship().exit_code == 0 and stored("acme") == "two\none\n"
    }
  })
}

test "an operator sees the files that a kill left hidden, and a run puts them back" {
  with_shipper(() => {
    configure_acme(tiny, skip_names: ["*.gz"])
    append("acme", "app.log", "toolong")
    append("acme", ".shipper-removing-old.log", "first\n")
    append("acme", ".shipper-removing-pack.gz", "garbage\n")
    expect file_rows() == [
      FileRow { file: "acme/app.log", bytes: 7, state: :unfinished },
      FileRow { file: "acme/old.log", lines: 1, bytes: 6, state: :waiting },
      FileRow { file: "acme/pack.gz", state: :skipped },
    ]

    outcome = ship()
    expect outcome.exit_code == 0 and outcome.stderr.contains("old.log")
    expect reported(outcome.stdout, "acme") == ReportRow { set_aside: 2, unfinished: 1 }
    expect spool_names() == ["app.log", "old.log", "pack.gz"]
    expect file_rows() == [
      FileRow { file: "acme/app.log", state: :unfinished },
      FileRow { file: "acme/old.log", state: :shipped },
      FileRow { file: "acme/pack.gz", state: :skipped },
    ]
  })
}

test "a hidden file whose name was taken is shipped too, though another tenant has no folder" {
  with_shipper(() => {
    write_limits(tiny)
    on_machine(() => io.remove_tree("spool/bolt"))
    append("acme", ".shipper-removing-app.log", "first\n")
    append("acme", "app.log", "second\n")
    outcome = ship()
    expect outcome.exit_code == 1 and outcome.stderr.contains("bolt")
    expect reported(outcome.stdout, "acme") == ReportRow { set_aside: 2 }
    expect reported(outcome.stdout, "bolt") == ReportRow {}

    status = run_command("{status_arguments} --files")
    expect status.exit_code == 1 and status.stderr.contains("bolt")
    expect status.stdout == """
      file                 lines waiting  bytes waiting    state
      acme/app.log                     0              0  shipped
      acme/app.log.kept-1              0              0  shipped


      """
  })
}

test "a run is refused if its state is in the spool, a field is misspelled, or it has --files" {
  with_shipper(() => {
    write_limits(tiny)
    append("acme", "app.log", "first\n")
    in_spool = arguments().replace("--state state", "--state spool/state")
    expect refusal("{in_spool} --once").contains("inside")
    expect refusal("{arguments()} --files").contains("--status")

    configure_acme(tiny, max_files: 5)
    config = read_file("limits") else panic("it was written")
    write_file("limits", config.replace("max_files", "max_file"))
    expect refusal("{arguments()} --once").contains("max_file")
  })
}
