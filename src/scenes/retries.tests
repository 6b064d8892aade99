// Batches that the collector doesn't confirm.
import io
import server/scenarios { FakeResponse, Peers, becomes_true, set_peer, start_command, wait }
import /src/harness/collector { FakeCollector, stored }
import /src/harness/commands { arguments, ship }
import /src/harness/files { append, on_machine }
import /src/harness/limits { Limits, configure_acme, usual, write_limits }
import /src/main { with_shipper }

with scenarios, Peers = FakeCollector {}

test "lines that the collector didn't confirm are shipped by the next run" {
  with_shipper(() => {
    append("acme", "log", "one\n")
    set_peer("collector", each(:down, :status(403), :stall))
    expect ship().exit_code == 1
    set_peer("collector", :ok)
    expect ship().exit_code == 0 and stored("acme") == "one\n"
  })
}

test "a batch outlasts a long outage" {
  with_shipper(() => {
    set_peer("collector", :down)
    append("acme", "log", "one\n")
    _ = start_command(arguments())
    wait(5m)
    set_peer("collector", :ok)
    expect becomes_true(31s, () => stored("acme") == "one\n")
  })
}

// The time from each attempt that the collector turned away to the next.
fn retry_gaps() -> List<Duration> {
  times = Peers.turned_away_at
  List.filled_by(times.size - 1, at => times[at + 1] - times[at])
}

test "retries slow down to one in 15 to 30 s, and never stop" {
  with_shipper(() => {
    Peers.answer_for_acme = FakeResponse { status: 500 }
    append("acme", "log", "one\n")
    _ = start_command(arguments())
    for _ in 0..6 { wait(10m) }  // In a longer wait, the clock would move in jumps.
    expect retry_gaps().size >= 120
    expect retry_gaps()[6..].all(gap => 15s <= gap <= 30s + 100ms)
  })
}

test "Retry-After is obeyed every time, even when new lines come" {
  with_shipper(() => {
    Peers.answer_for_acme = FakeResponse { status: 429, headers: [("retry-after", "60")] }
    _ = start_command(arguments())
    for _ in 0..20 {
      append("acme", "log", "one\n")
      wait(30s)
    }

    expect retry_gaps().size == 9 and retry_gaps().all(gap => 60s <= gap <= 61s)
  })
}

test "a batch that's unconfirmed when the limits are lowered is cut to fit them" {
  with_shipper(() => {
    append("acme", "log", "a\nb\nc\n")
    set_peer("collector", :status(413))
    _ = ship()
    if each(true, false) {
      write_limits(Limits { ..usual, max_batch_bytes: 2 })
    } else {
      configure_acme(burst: 1)
    }

    set_peer("collector", :ok)
    outcome = ship()
    expect outcome.exit_code == 0
    expect Peers.arrivals.map(arrival => arrival.body) == ["a\n", "b\n", "c\n"]
    expect outcome.stderr
      == `"acme": warning: the limits were lowered, so the unconfirmed batch at byte 0 of log is cut `
        + "again, and its lines may be stored twice\n"
  })
}

test "there's no warning if an unconfirmed batch still fits the limits, or is gone" {
  with_shipper(() => {
    append("acme", "log", "a\nb\n")
    set_peer("collector", :status(503))
    _ = ship()
    if each(true, false) {
      on_machine(() => io.open_to_write("spool/acme/log").resize(0))
    }

    append("acme", "log", "cc\nd\ne\nf\n")
    configure_acme(Limits { ..usual, max_batch_bytes: 4 }, burst: 2)
    set_peer("collector", :ok)
    expect ship().stderr == "" and stored("acme").ends_with("cc\nd\ne\nf\n")
  })
}
