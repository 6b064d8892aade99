// Logs that are rotated, keep growing, or leave the folder and come back.
import file_details
import io
import system { FileTime }
import server/scenarios {
  Peers, becomes_true, power_loss, run_command, start_command, wait, write_file,
}
import /src/harness/collector { FakeCollector, stored }
import /src/harness/commands { arguments, at_each_file_operation, ship }
import /src/harness/files { append, files_kept, numbered, on_machine }
import /src/main { with_shipper }

with scenarios, Peers = FakeCollector {}

test "a rotated log is finished before its successor begins" {
  with_shipper(() => {
    append("acme", "log", "one\n")
    _ = ship()
    append("acme", "log", "two\n")
    on_machine(() => io.rename("spool/acme/log", "spool/acme/log.1"))
    wait(1s)
    append("acme", "log", "three\n")
    _ = ship()
    expect stored("acme") == "one\ntwo\nthree\n"
  })
}

test "a rotation during a backlog keeps the lines in order" {
  with_shipper(() => {
    append("acme", "first", numbered("a", 10))
    wait(1s)
    append("acme", "log", numbered("b", 10))
    _ = start_command(arguments())
    wait(2s)
    on_machine(() => io.rename("spool/acme/log", "spool/acme/log.1"))
    append("acme", "log", "c\n")
    expect becomes_true(20s, () => stored("acme") == numbered("a", 10) + numbered("b", 10) + "c\n")
  })
}

// This is how logrotate works: it makes the new file, and then tells the service to reopen its log.
test "a rotated log's last lines go first, though its successor was made before they were written" {
  with_shipper(() => {
    append("acme", "log", numbered("a", 6))
    wait(10ms)
    on_machine(() => io.rename("spool/acme/log", "spool/acme/log.1"))
    append("acme", "log", "")
    _ = start_command(arguments())
    wait(1s)
    append("acme", "log.1", "last\n")
    wait(10ms)
    append("acme", "log", "first\n")
    wait(10s)
    expect stored("acme") == numbered("a", 6) + "last\nfirst\n"
  })
}

test "a rotation at any moment of a run loses and repeats nothing" {
  set_time_limit(120s)
  with_shipper(() => {
    append("bolt", "log", "one\n")
    _ = ship()
    append("bolt", "log", "two\n")
    (_, was_rotated) = at_each_file_operation(90, ship, () => {
      append("bolt", "log", "three\n")
      on_machine(() => io.rename("spool/bolt/log", "spool/bolt/log.1"))
      wait(10ms)  // Files are ordered by their times.
      append("bolt", "log", "four\n")
    }, min_operations: 20)

    expect ship().exit_code == 0
    expect stored("bolt") == if was_rotated { "one\ntwo\nthree\nfour\n" } else { "one\ntwo\n" }
  })
}

// A service writes a few lines. Rotating makes a new log, but it keeps to the old one until it
// reopens.
type Service = write | rotate | reopen
type Pause = brief | long

// Appends to one of acme's files, on a disk whose clock only moves at each tick.
fn append_by_tick(name: Str, text: Str, tick: Duration) {
  append("acme", name, text)
  on_machine(() => {
    time = FileTime.of(Moment.from_ms(Clock.now().ms() / tick.ms() * tick.ms()))
    file_details.set_times("spool/acme/{name}", time, time)
  })
}

test "a service's lines arrive in the order written, however its log is rotated during a backlog" (
  steps: [(Service, Pause); 10],
  has_coarse_clock: Bool,
) {
  set_time_limit(120s)
  with_shipper(() => {
    tick = if has_coarse_clock { 1s } else { 1ms }
    var written = numbered("a", 8), open_log = "log"
    append_by_tick(open_log, written, tick)
    _ = start_command(arguments())
    for number, (step, pause) in steps {
      wait(if pause is :brief { 10ms } else { 2s })
      match step {
        :rotate if open_log == "log" => {
          open_log = "log.{number}"
          on_machine(() => io.rename("spool/acme/log", "spool/acme/{open_log}"))
          append_by_tick("log", "", tick)
          continue
        }
        :reopen => open_log = "log"
        :write | :rotate => {}
      }

      lines = numbered("{number}-", 3)
      append_by_tick(open_log, lines, tick)
      written.add(lines)
    }

    wait(25s)
    expect stored("acme") == written
  })
}

test "a file that keeps growing doesn't hold up the tenant's others" {
  with_shipper(() => {
    append("acme", "busy", numbered("a", 6))
    wait(1s)
    append("acme", "quiet", "quiet\n")
    _ = start_command(arguments())

    // It gets lines faster than the tenant's allowance ships them.
    for _ in 0..15 {
      wait(1s)
      append("acme", "busy", "more\n".repeat(3))
    }

    expect stored("acme").contains("quiet\n")
    all_of_busy = numbered("a", 6) + "more\n".repeat(45)
    expect becomes_true(20s, () => stored("acme").replace("quiet\n", "") == all_of_busy)
  })
}

test "a file that's away for a run isn't shipped again when it comes back" {
  with_shipper(() => {
    append("acme", "log", numbered("a", 5))
    write_file("unmounted/acme/.keep", "")
    expect ship().exit_code == 0

    if each(true, false) {
      on_machine(() => io.rename("spool/acme/log", "away"))
      expect ship().exit_code == 0
      on_machine(() => io.rename("away", "spool/acme/log"))
    } else {
      _ = run_command("{arguments().replace("--spool spool", "--spool unmounted")} --once")
    }

    append("acme", "log", "more\n")
    expect ship().exit_code == 0 and stored("acme") == numbered("a", 5) + "more\n"
  })
}

test "a position is kept for 24 hours after its file is first missed, through a power cut" {
  with_shipper(() => {
    write_file("spool/acme/log", "one\n")
    _ = ship()
    on_machine(() => io.rename("spool/acme/log", "away"))
    wait(30h)
    _ = ship()
    power_loss()
    wait(24h - 1m)
    _ = ship()
    expect files_kept("positions").size == 1
    wait(2m)
    _ = ship()
    expect files_kept("positions").is_empty()
  })
}

test "a removed file is forgotten after a day, but not one that's hidden or whose folder is away" {
  with_shipper(() => {
    for name in ["a", "b", "c"] { append("acme", name, "{name}\n") }
    _ = ship()
    on_machine(() => {
      io.remove("spool/acme/a")
      io.rename("spool/acme/b", "spool/acme/.b")
    })

    _ = ship()
    wait(25h)
    _ = ship()
    expect on_machine(() => io.list_names("state/acme/positions")).size == 2

    on_machine(() => io.rename("spool/acme", "away"))
    _ = ship()
    wait(25h)
    _ = ship()
    on_machine(() => {
      io.rename("away", "spool/acme")
      io.rename("spool/acme/.b", "spool/acme/b")
    })

    expect ship().exit_code == 0 and stored("acme") == "a\nb\nc\n"
  })
}
