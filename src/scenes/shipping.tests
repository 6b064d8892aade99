// Which lines are shipped, and that each is stored once whatever fails.
import file_details
import io
import server/scenarios { Peers, power_loss, start_command, wait, write_file }
import /src/harness/collector { FakeCollector, stored }
import /src/harness/commands { arguments, ship }
import /src/harness/files { append, lines_set_aside, numbered, on_machine }
import /src/main { with_shipper }

with scenarios, Peers = FakeCollector {}

test "each tenant's lines are shipped once, and a later run ships only what's new" {
  with_shipper(() => {
    append("acme", "log", numbered("a", 10))
    append("bolt", "log", "one\ntw")
    expect ship().exit_code == 0
    expect stored("acme") == numbered("a", 10) and stored("bolt") == "one\n"

    append("bolt", "log", "o\n")
    expect ship().exit_code == 0
    expect stored("acme") == numbered("a", 10) and stored("bolt") == "one\ntwo\n"
    expect Peers.arrivals.size == 6
  })
}

test "hidden files, subfolders, links and unknown tenants are left alone" {
  with_shipper(() => {
    for path in ["acme/.draft", "acme/old/log", "other/log"] { write_file("spool/{path}", "no\n") }
    append("bolt", "log", "private\n")
    on_machine(() => file_details.make_symlink("../bolt/log", "spool/acme/stolen"))
    expect ship().exit_code == 0
    expect Peers.arrivals.map(arrival => arrival.tenant) == ["bolt"]
  })
}

test "a tenant whose folder is a link gets none of the lines that it leads to" {
  with_shipper(() => {
    append("bolt", "log", "private\n")
    write_file("elsewhere/log", "private\n")
    stays_in_spool = each(true, false)
    on_machine(() => {
      io.remove_tree("spool/acme")
      target: Path = if stays_in_spool { "bolt" } else { "../elsewhere" }
      file_details.make_symlink(target, "spool/acme")
    })

    outcome = ship()
    expect Peers.arrivals.map(arrival => arrival.tenant) == ["bolt"]
    expect outcome.exit_code == 1 and outcome.stderr.contains("spool/acme")
  })
}

test "a power cut repeats nothing, though the tenant never synced its log" {
  with_shipper(() => {
    write_file("spool/acme/log", "one\n")
    append("acme", "log", "two\n")
    _ = ship()
    power_loss()
    append("acme", "log", "three\n")
    expect ship().exit_code == 0 and stored("acme") == "one\ntwo\nthree\n"
  })
}

test "whatever fails, each line is stored or set aside exactly once, in order" {
  set_time_limit(120s)
  with_shipper(() => {
    long = "x".repeat(30) + "\n"
    write_file("spool/acme/log", "a\n{long}b\n")
    write_file("spool/bolt/log", numbered("b", 5))
    _ = simulate(ship)

    // The last batches would now be larger, if they were cut afresh.
    append("acme", "log", "c\n")
    append("bolt", "log", "more\n")
    expect ship().exit_code == 0
    expect stored("acme") == "a\nb\nc\n" and stored("bolt") == numbered("b", 5) + "more\n"
    expect lines_set_aside("acme") == [long]
  })
}

type LineSize = Int where 0 <= it <= 24
data Write { size: LineSize, ends_line: Bool, then: After }
type After = nothing | pause | rotate | kill

test "matches a simple model, however the lines are written" (writes: [Write; 8]) {
  set_time_limit(120s)
  with_shipper(() => {
    var shipper = start_command(arguments()), written = ""
    for number, write in writes {
      text = "{number}".repeat(write.size) + if write.ends_line { "\n" } else { "" }
      append("bolt", "log", text)
      written.add(text)
      match write.then {
        :nothing => {}
        :pause => wait(300ms)
        :rotate => if write.ends_line {
          on_machine(() => io.rename("spool/bolt/log", "spool/bolt/log.{number}"))
          wait(10ms)  // Files are ordered by their times.
        }
        :kill => {
          shipper.signal(:kill)
          _ = shipper.wait_for_exit(1s)
          shipper = start_command(arguments())
        }
      }
    }

    append("bolt", "log", "\n")
    wait(3s)
    lines = written.split('\n').map(line => "{line}\n")
    expect stored("bolt") == lines.filter(line => line.size <= 20).join("")
    expect lines_set_aside("bolt").sorted() == lines.filter(line => line.size > 20).sorted()
  })
}
