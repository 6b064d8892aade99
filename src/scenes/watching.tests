// A shipper that keeps running: how it notices new lines, and how a signal stops it.
import io
import server/scenarios {
  Peers, becomes_true, main_host, set_peer, start_command, wait, write_file,
}
import /src/harness/collector { FakeCollector, stored }
import /src/harness/commands { arguments, ship }
import /src/harness/files { append, numbered, on_machine }
import /src/harness/tables { reported }
import /src/main { with_shipper }

with scenarios, Peers = FakeCollector {}

test "new lines, files and folders are noticed at once" {
  with_shipper(() => {
    on_machine(() => io.remove_tree("spool/bolt"))
    _ = start_command(arguments())
    wait(3s)
    append("acme", "log", "one\n")
    expect becomes_true(1s, () => stored("acme") == "one\n")
    append("acme", "log", "two\n")
    expect becomes_true(1s, () => stored("acme") == "one\ntwo\n")
    on_machine(() => io.make_folders("spool/bolt"))
    append("bolt", "log", "three\n")
    expect becomes_true(1s, () => stored("bolt") == "three\n")
  })
}

test "a spool that can't be watched is still shipped, and lasting problems are logged once" {
  with_shipper(() => {
    main_host().edit_disk(disk => { disk.max_watches = 0 })
    on_machine(() => io.remove_tree("spool/bolt"))
    shipper = start_command(arguments())
    wait(1m)
    append("acme", "log", "one\n")
    expect becomes_true(11s, () => stored("acme") == "one\n")
    expect shipper.stderr().lines().size == 2 and shipper.stderr().contains("can't watch")
  })
}

test "a tenant's subfolders use up no watches" {
  with_shipper(() => {
    for n in 0..20 { write_file("spool/acme/{n}/log", "no\n") }
    main_host().edit_disk(disk => { disk.max_watches = 5 })
    shipper = start_command(arguments())
    wait(3s)
    append("bolt", "log", "one\n")
    expect becomes_true(1s, () => stored("bolt") == "one\n") and shipper.stderr() == ""
  })
}

test "a watch that failed is started again" {
  with_shipper(() => {
    main_host().edit_disk(disk => { disk.max_watches = 0 })
    _ = start_command(arguments())
    wait(1s)
    main_host().edit_disk(disk => { disk.max_watches = none })
    wait(12s)
    append("acme", "log", "one\n")
    expect becomes_true(1s, () => stored("acme") == "one\n")
  })
}

test "after SIGTERM, the next run repeats nothing, even a batch that was on its way" {
  with_shipper(() => {
    set_peer("collector", :slow(1s))
    append("acme", "log", numbered("a", 9))
    shipper = start_command(arguments())
    wait(each(1s, 2s, 2750ms))
    shipper.signal(:term)
    expect shipper.wait_for_exit(2s) == 143 and shipper.stderr() == ""
    expect ship().exit_code == 0
    expect stored("acme") == numbered("a", 9) and Peers.arrivals.size == 3
  })
}

test "a batch that's confirmed 9 s after a signal is reported, and isn't repeated" {
  with_shipper(() => {
    set_peer("collector", :slow(9500ms))
    append("acme", "log", "one\n")
    shipper = start_command(arguments())
    wait(1s)
    shipper.signal(:hup)
    expect shipper.wait_for_exit(10s) == 129 and reported(shipper.stdout(), "acme").lines == 1
    expect ship().exit_code == 0 and Peers.arrivals.size == 1
  })
}

test "a signal waits at most 10 s for an answer, and the report is still printed" {
  with_shipper(() => {
    set_peer("collector", :stall)
    append("acme", "log", "one\n")
    shipper = start_command(arguments())
    wait(1s)
    shipper.signal(:term)
    expect shipper.wait_for_exit(10s) == 143 and reported(shipper.stdout(), "acme").lines == 0
  })
}
