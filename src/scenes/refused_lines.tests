// The search for a line that the collector refuses.
import io
import server/scenarios { Peers, set_peer, start_command, wait, write_file }
import /src/harness/collector { FakeCollector, keeps_to, stored }
import /src/harness/commands { arguments, refusal, ship }
import /src/harness/files { append, lines_set_aside, numbered, on_machine, too_large }
import /src/harness/limits { Fleet, Limits, TenantLimits, configure_acme, write_limits }
import /src/harness/tables { reported }
import /src/main { with_shipper }

with scenarios, Peers = FakeCollector {}

test "a line that the collector refuses is set aside and reported, and the others are stored" {
  with_shipper(() => {
    append("bolt", "log", "a\nb\nc!\nd\n" + numbered("e", 6))
    outcome = ship()
    expect outcome.exit_code == 0 and stored("bolt") == "a\nb\nd\n" + numbered("e", 6)
    expect lines_set_aside("bolt") == ["c!\n"]
    expect Peers.refusals.map(refusal => refusal.body) == ["a\nb\nc!\nd\n", "c!\n", "c!\n", "c!\n"]
    expect Peers.arrivals.map(arrival => arrival.body.count("\n")) == [2, 4, 3]

    row = reported(outcome.stdout, "bolt")
    expect row.lines == 9 and row.failed_sends == 4 and row.set_aside == 1 and row.unfinished == 0
    expect outcome.stderr.contains(
      `"bolt": the line at byte 4 of log was refused with status 400, and is set aside in "state/bolt/`
    )
    expect keeps_to((Peers.arrivals + Peers.refusals).sorted_by(arrival => arrival.at), 5, 10)
  })
}

test "one bad line among 1,000 is found in 15 requests, and full batches follow" {
  set_time_limit(120s)
  with_shipper(() => {
    write_limits(Limits {
      max_batch_bytes: 65536,
      fleet: Fleet { lines_per_second: 1000, burst: 1000 },
      tenants: Map.of_pairs([("acme", TenantLimits { lines_per_second: 1000, burst: 1000 })]),
    })

    Peers.max_bytes = 65536
    bad = each(0, 1, 149, 499, 500, 998, 999)
    lines: List<Text> = List.filled_by(bad + 2001, at => if at == bad { "!\n" } else { "{at}\n" })
    append("acme", "log", lines.join(""))
    expect ship().exit_code == 0 and stored("acme") == lines.join("").replace("!\n", "")
    expect lines_set_aside("acme") == ["!\n"]
    expect Peers.arrivals.last_items(2).all(arrival => arrival.body.count("\n") == 1000)
    expect Peers.arrivals.size - 2 + Peers.refusals.size <= 15

    requests = Peers.arrivals + Peers.refusals
    expect Set.of(requests.map(request => request.key)).size
      == Set.of(requests.map(request => request.body)).size
  })
}

test "a collector that refuses batches for their size gets every line, and none is set aside" {
  with_shipper(() => {
    Peers.refuses_over = each(3, 6, 9)
    append("bolt", "log", numbered("b", 10))
    expect ship().exit_code == 0 and stored("bolt") == numbered("b", 10)
    expect lines_set_aside("bolt").is_empty()
  })
}

test "a refused line waits for room without being sent again, and other files carry on" {
  with_shipper(() => {
    configure_acme(max_set_aside_bytes: 4096)
    append("acme", "log", "a!\nb!\nc\n")
    append("acme", "other", "other\n")
    outcome = ship()
    expect outcome.exit_code == 1 and outcome.stderr.contains("max_set_aside_bytes")
    expect lines_set_aside("acme") == ["a!\n"] and stored("acme") == "other\n"

    refusals = Peers.refusals.size
    expect ship().exit_code == 1
    on_machine(() => io.remove_tree("state/acme/set-aside"))
    if each(true, false) {
      expect ship().exit_code == 0 and stored("acme") == "other\nc\n"
      expect lines_set_aside("acme") == ["b!\n"]
    } else {
      // The refusal was of that line, and not of whatever takes its place.
      on_machine(() => io.open_to_write("spool/acme/log").write_at(4, "b"))
      expect ship().exit_code == 0 and stored("acme") == "other\nbb\nc\n"
    }

    expect Peers.refusals.size == refusals
  })
}

type LineKind = good | bad | long
type Tenths = Int where 1 <= it <= 30

test "just the bad lines are set aside and the rest are stored in order, through kills" (
  kinds: [LineKind; 10],
  lifetimes: [Tenths; 4],
) {
  set_time_limit(120s)
  with_shipper(() => {
    lines: List<Text> = List.filled_by(kinds.size, at => match kinds[at] {
      :good => "{at}\n"
      :bad => "{at}!\n"
      :long => too_large("{at}")
    })

    append("bolt", "log", lines.join(""))
    set_peer("collector", :slow(200ms))  // So a kill often comes between a request and its answer.
    for tenths in lifetimes {
      shipper = start_command(arguments())
      wait(100ms * tenths)
      shipper.signal(:kill)
      _ = shipper.wait_for_exit(1s)
    }

    expect ship().exit_code == 0
    expect stored("bolt") == lines.filter(line => line.size == 2).join("")
    expect lines_set_aside("bolt").sorted() == lines.filter(line => line.size > 2)
  })
}

test "whatever fails while a refused line is sought, it's stored or set aside, and never both" {
  set_time_limit(120s)
  with_shipper(() => {
    write_file("spool/acme/log", "a\nb!\nc\n")
    configure_acme(max_set_aside_bytes: 4096)
    _ = simulate(ship)

    append("acme", "log", "d\n")
    Peers.is_strict = each(true, false)
    expect ship().exit_code == 0
    if Peers.is_strict or not lines_set_aside("acme").is_empty() {
      expect stored("acme") == "a\nc\nd\n" and lines_set_aside("acme") == ["b!\n"]
    } else {
      expect stored("acme") == "a\nb!\nc\nd\n"
    }
  })
}
