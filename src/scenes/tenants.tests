// Each tenant keeps to its allowance, and isn't held up by another's trouble.
import file_details
import io
import server/scenarios { FakeResponse, Peers, becomes_true, main_host, start_command, wait }
import /src/harness/collector { FakeCollector, keeps_to, stored }
import /src/harness/commands { arguments, ship }
import /src/harness/files { append, numbered, on_machine }
import /src/main { with_shipper }

with scenarios, Peers = FakeCollector {}

fn expect_allowances_kept() {
  expect keeps_to(Peers.arrivals, 6, 4)
  expect keeps_to(Peers.arrivals.filter(arrival => arrival.tenant == "acme"), 2, 3)
  expect keeps_to(Peers.arrivals.filter(arrival => arrival.tenant == "bolt"), 5, 10)
}

test "backlogs keep to every allowance, even through restarts" {
  with_shipper(() => {
    append("acme", "log", numbered("a", 30))
    append("bolt", "log", numbered("b", 60))
    for _ in 0..4 {
      shipper = start_command(arguments())
      wait(each(900ms, 1700ms, 3100ms))
      shipper.signal(:kill)
      expect shipper.wait_for_exit(1s) is not none
    }

    expect ship().exit_code == 0
    expect stored("acme") == numbered("a", 30) and stored("bolt") == numbered("b", 60)
    expect_allowances_kept()
  })
}

test "a tenant's backlog leaves the others their own allowance" {
  with_shipper(() => {
    append("acme", "log", numbered("a", 1000))
    _ = start_command(arguments())
    wait(1m)
    append("bolt", "log", numbered("b", 4))
    expect becomes_true(2s, () => stored("bolt") == numbered("b", 4))
    expect stored("acme").count("\n") >= 117  // It has used its two lines a second.
  })
}

test "a tenant whose batch is turned away or unanswered holds up nobody else" {
  with_shipper(() => {
    Peers.answer_for_acme = each(FakeResponse { status: 403 }, FakeResponse { delay_ms: 60_000 })
    append("acme", "log", "one\n")
    _ = start_command(arguments())
    wait(3s)
    append("bolt", "log", numbered("b", 20))
    expect becomes_true(5s, () => stored("bolt") == numbered("b", 20))

    Peers.answer_for_acme = none
    expect becomes_true(41s, () => stored("acme") == "one\n")
  })
}

test "a missing folder or an unreadable file stops nothing else" {
  with_shipper(() => {
    on_machine(() => io.remove_tree("spool/acme"))
    for name in ["a", "b"] { append("bolt", name, "{name}\n") }
    on_machine(() => file_details.chmod("spool/bolt/a", 0))
    outcome = ship()
    expect outcome.exit_code == 1 and stored("bolt") == "b\n"
    expect outcome.stderr.contains("spool/acme") and outcome.stderr.contains("spool/bolt/a")
  })
}

test "a folder or a file that's slow to open holds up no other tenant, and no signal" {
  with_shipper(() => {
    append("acme", "log", "one\n")
    shipper = start_command(arguments())
    wait(3s)
    append("acme", "log", "two\n")
    main_host().edit_disk(disk => { expect disk.stall(each("spool/acme", "spool/acme/log")) })
    wait(each(1s, 25s))
    append("bolt", "log", "three\n")
    expect becomes_true(1s, () => stored("bolt") == "three\n") and stored("acme") == "one\n"

    if each(true, false) {
      main_host().edit_disk(disk => { _ = disk.stall(none) })
      expect becomes_true(11s, () => stored("acme") == "one\ntwo\n")
    } else {
      shipper.signal(:term)
      expect shipper.wait_for_exit(1s) == 143 and shipper.stderr() == ""
    }
  })
}
