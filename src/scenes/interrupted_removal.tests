// Removals that a rotation, a signal, a kill or a fault cuts into, and the files that they leave
// hidden.
import file_details
import io
import server/scenarios { Peers, power_loss, read_file, run_command, wait, write_file }
import /src/harness/collector { FakeCollector, stored }
import /src/harness/commands {
  at_each_file_operation, file_rows, ship, signal_at_each_file_operation, status_arguments,
}
import /src/harness/files { append, files_kept, on_machine, spool_names }
import /src/harness/limits { Removal, configure_acme, remove_all, tiny, write_limits }
import /src/harness/tables { FileRow, ReportRow, reported }
import /src/main { with_shipper }

with scenarios, Peers = FakeCollector {}

type Meddling = rotate | append_line | replace_with_folder

test "whatever happens to its name during a removal, no line is lost or repeated" {
  set_time_limit(120s)
  with_shipper(() => {
    append("acme", "log.1", "one\n")
    _ = ship()
    configure_acme(remove_shipped: Removal { names: ["log.1"] })
    meddling = each(Meddling.all)
    (_, has_meddled) = at_each_file_operation(110, ship, () => {
      if meddling is not :append_line and read_file("spool/acme/log.1") is not none {
        on_machine(() => io.rename("spool/acme/log.1", "spool/acme/log.2"))
      }

      if meddling is :replace_with_folder {
        on_machine(() => io.make_folders("spool/acme/log.1"))
      } else {
        append("acme", "log.1", "two\n")
      }
    })

    if not has_meddled { return }
    expect ship().exit_code == 0
    if meddling is :replace_with_folder {
      expect stored("acme") == "one\n" and spool_names().has("log.1")
    } else {
      expect stored("acme") == "one\ntwo\n"
    }

    expect spool_names().all(name => name is "log.1" | "log.2")
  })
}

test "whatever fails during removals, each line is stored once, and each file goes in the end" {
  set_time_limit(120s)
  with_shipper(() => {
    write_file("spool/acme/a", "a\n")
    _ = ship()
    write_file("spool/acme/b", "b\n")
    write_file("spool/acme/c", "half")
    configure_acme(remove_shipped: remove_all)
    _ = simulate(ship)

    expect ship().exit_code == 0 and stored("acme") == "a\nb\n" and spool_names() == ["c"]
    power_loss()
    expect ship().exit_code == 0 and stored("acme") == "a\nb\n" and spool_names() == ["c"]
  })
}

test "a signal or a kill at any moment of a removal loses nothing, though the name is used again" {
  set_time_limit(120s)
  with_shipper(() => {
    append("acme", "log", "one\n")
    _ = ship()
    configure_acme(remove_shipped: Removal { names: ["log"] })
    is_killed = each(true, false)
    signal_at_each_file_operation(110, if is_killed { :kill } else { :term })
    if not is_killed {
      expect spool_names() == if files_kept("positions").is_empty() { [] } else { ["log"] }
    }

    append("acme", "log", "two\n")
    expect ship().exit_code == 0 and stored("acme") == "one\ntwo\n" and spool_names().is_empty()
  })
}

// This disk keeps no creation times, and gives a removed file's inode to the next new one.
test "after a kill during a removal, a new file with the same inode and lines is shipped" {
  set_time_limit(120s)
  with_shipper(() => {
    write_file("spool/acme/a", "done\n")
    _ = ship()
    configure_acme(remove_shipped: remove_all)
    signal_at_each_file_operation(130, :kill)
    if each(true, false) { power_loss() }
    write_file("spool/acme/b", "done\n")
    expect ship().exit_code == 0 and stored("acme") == "done\ndone\n" and spool_names().is_empty()
  })
}

test "a kill and a power cut repeat nothing of a removed file whose other name is skipped" {
  set_time_limit(120s)
  with_shipper(() => {
    write_file("spool/acme/a", "one\n")
    _ = ship()
    on_machine(() => file_details.make_hard_link("spool/acme/a", "spool/acme/a.gz"))
    write_file("spool/acme/b", "two\n")
    on_machine(() => io.sync("spool/acme"))
    configure_acme(max_files: 1, remove_shipped: Removal { names: ["a"] }, skip_names: ["*.gz"])
    signal_at_each_file_operation(200, :kill)
    expect ship().exit_code == 1  // The file still has the only position, under its other name.
    power_loss()
    configure_acme(max_files: 2, remove_shipped: Removal { names: ["a"] }, skip_names: ["*.gz"])
    expect ship().exit_code == 0 and stored("acme") == "one\ntwo\n"
    expect spool_names() == ["a.gz", "b"]
  })
}

test "a file that a kill left hidden is shown by its name, and put back if it can't be removed" {
  with_shipper(() => {
    append("acme", ".shipper-removing-log", "one\n")
    expect file_rows() == [FileRow { file: "acme/log", lines: 1, bytes: 4, state: :waiting }]
    if each(true, false) {
      configure_acme(remove_shipped: Removal { names: ["log"], after_seconds: 60 })
    }

    if each(true, false) {
      expect ship().exit_code == 0 and stored("acme") == "one\n" and spool_names() == ["log"]
    } else {
      wait(1s)
      append("acme", "log", "two\n")
      append("acme", "log.kept-1", "")
      expect ship().exit_code == 0 and stored("acme") == "one\ntwo\n"
      expect spool_names() == ["log", "log.kept-1", "log.kept-2"]
    }
  })
}

test "an operator sees the files that a kill left hidden, and a run puts them back" {
  with_shipper(() => {
    configure_acme(tiny, skip_names: ["*.gz"])
    append("acme", "app.log", "toolong")
    append("acme", ".shipper-removing-old.log", "first\n")
    append("acme", ".shipper-removing-pack.gz", "garbage\n")
    expect file_rows() == [
      FileRow { file: "acme/app.log", bytes: 7, state: :unfinished },
      FileRow { file: "acme/old.log", lines: 1, bytes: 6, state: :waiting },
      FileRow { file: "acme/pack.gz", state: :skipped },
    ]

    outcome = ship()
    expect outcome.exit_code == 0 and outcome.stderr.contains("old.log")
    expect reported(outcome.stdout, "acme") == ReportRow { set_aside: 2, unfinished: 1 }
    expect spool_names() == ["app.log", "old.log", "pack.gz"]
    expect file_rows() == [
      FileRow { file: "acme/app.log", state: :unfinished },
      FileRow { file: "acme/old.log", state: :shipped },
      FileRow { file: "acme/pack.gz", state: :skipped },
    ]
  })
}

test "a hidden file whose name was taken is shipped too, though another tenant has no folder" {
  with_shipper(() => {
    write_limits(tiny)
    on_machine(() => io.remove_tree("spool/bolt"))
    append("acme", ".shipper-removing-app.log", "first\n")
    append("acme", "app.log", "second\n")
    outcome = ship()
    expect outcome.exit_code == 1 and outcome.stderr.contains("bolt")
    expect reported(outcome.stdout, "acme") == ReportRow { set_aside: 2 }
    expect reported(outcome.stdout, "bolt") == ReportRow {}

    status = run_command("{status_arguments} --files")
    expect status.exit_code == 1 and status.stderr.contains("bolt")
    expect status.stdout == """
      file                 lines waiting  bytes waiting    state
      acme/app.log                     0              0  shipped
      acme/app.log.kept-1              0              0  shipped


      """
  })
}

test "a file that a kill left hidden is put back with no message, if it's now skipped" {
  with_shipper(() => {
    append("acme", "a.gz", "one\n")
    _ = ship()
    on_machine(() => io.rename("spool/acme/a.gz", "spool/acme/.shipper-removing-a.gz"))
    (pattern, is_taken, names) = each(
      ("*.gz", false, "a.gz"),
      ("a.*", true, "a.gz a.gz.kept-1"),
      ("*.gz", true, "a.gz kept-1.a.gz"),
      ("a.gz", true, ".shipper-removing-a.gz a.gz"),
    )
    if is_taken { append("acme", "a.gz", "two\n") }
    configure_acme(remove_shipped: remove_all, skip_names: [pattern])

    outcome = ship()
    expect outcome.exit_code == 0 and outcome.stderr == ""
    expect spool_names().join(" ") == names and stored("acme") == "one\n"
  })
}

test "a file with lines to ship is never put back under a name that's skipped" {
  with_shipper(() => {
    append("acme", ".shipper-removing-a.log", "one\n")
    wait(1s)
    append("acme", "a.log", "two\n")
    if each(true, false) {
      configure_acme(skip_names: ["*.log.*", ".*"])
      expect ship().exit_code == 0 and stored("acme") == "one\ntwo\n"
      expect spool_names() == ["a.log", "kept-1.a.log"]
    } else {
      configure_acme(skip_names: ["*-*"])
      outcome = ship()
      expect outcome.exit_code == 1 and outcome.stderr.contains("can't remove a.log")
      on_machine(() => io.remove("spool/acme/a.log"))
      expect ship().exit_code == 0 and stored("acme") == "two\none\n"
    }
  })
}
