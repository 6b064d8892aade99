// The report of what each tenant sent, what waited and what was set aside.
import sim
import server/scenarios { Peers, becomes_true, set_peer, start_command, wait }
import /src/harness/collector { FakeCollector, stored }
import /src/harness/commands { arguments, ship }
import /src/harness/files { append, numbered }
import /src/harness/limits { Fleet, Limits, usual, write_limits }
import /src/harness/tables { ReportRow, reported }
import /src/main { with_shipper }

with scenarios, Peers = FakeCollector {}

test "the report has what each tenant sent, what waited and what was set aside" {
  with_shipper(() => {
    sim.set_max_delay(0ms)
    append("acme", "log", "a\nb\nc\n{"x".repeat(30)}\nhalf")
    append("bolt", "log", numbered("b", 4))
    expect ship().stdout == """
      tenant  lines  batches  bytes  waited for tenant  waited for fleet  failed sends  set aside  unfinished
      acme        3        1      6           1 (1.5s)                 0             0          1           1
      bolt        4        1     12           1 (0.8s)                 0             0          0           0


      """
  })
}

test "the report counts waits for the fleet, and failed sends" {
  with_shipper(() => {
    write_limits(Limits { ..usual, fleet: Fleet { ..usual.fleet, lines_per_second: 1 } })
    append("bolt", "log", "b\n")
    set_peer("collector", :status(503))
    row = reported(ship().stdout, "bolt")
    expect row.lines == 0 and row.batches == 0 and row.bytes == 0 and row.failed_sends == 5
    expect row.waited_for_tenant.starts_with("1 (") and row.waited_for_fleet != "0"
  })
}

test "the report adds up over batches and files" {
  with_shipper(() => {
    sim.set_max_delay(0ms)
    for name in ["a", "b"] { append("acme", name, "1\n2\n3\n{"x".repeat(30)}\nhalf") }
    expect reported(ship().stdout, "acme") == ReportRow {
      lines: 6,
      batches: 2,
      bytes: 12,
      waited_for_tenant: "2 (3.0s)",
      set_aside: 2,
      unfinished: 2,
    }
  })
}

test "the last report has the wait that a signal ended, and the unfinished lines found before it" {
  with_shipper(() => {
    sim.set_max_delay(0ms)
    append("acme", "a", "half")
    append("acme", "b", "x".repeat(30))
    append("acme", "c", "1\n2\n3\n")
    shipper = start_command(arguments())
    wait(1s)
    shipper.signal(:term)
    expect shipper.wait_for_exit(1s) == 143
    expect reported(shipper.stdout(), "acme")
      == ReportRow { waited_for_tenant: "1 (1.0s)", set_aside: 1, unfinished: 2 }
  })
}

test "whenever a run is stopped, a backlog's reported waits add up to the length of the run" {
  with_shipper(() => {
    sim.set_max_delay(0ms)
    for tenant in ["acme", "bolt"] { append(tenant, "log", "x\n".repeat(100)) }
    shipper = start_command(arguments())
    seconds = each(1..=8)
    wait(1s * seconds)
    shipper.signal(:term)
    expect shipper.wait_for_exit(1s) == 143
    for tenant in ["acme", "bolt"] {
      waited = reported(shipper.stdout(), tenant).seconds_waited()
      expect (waited - F64(seconds)).abs() < 0.15  // Each of the two is rounded to 0.1 s.
    }
  })
}

test "the report is printed regularly, and at a signal" {
  with_shipper(() => {
    shipper = start_command("{arguments()} --report-every 10s")
    wait(25s)
    expect shipper.stdout().count("acme") == 2 and reported(shipper.stdout(), "acme").lines == 0
    append("acme", "log", "one\n")
    wait(1s)
    shipper.signal(:int)
    expect shipper.wait_for_exit(1s) == 130 and reported(shipper.stdout(), "acme").lines == 1
  })
}

test "shipping goes on when nobody reads the report" {
  with_shipper(() => {
    shipper = start_command("{arguments()} --report-every 1s")
    shipper.close_output()
    wait(3s)
    append("acme", "log", "one\n")
    expect becomes_true(1s, () => stored("acme") == "one\n")
  })
}
