// Runs the real main on a simulated machine, against a fake collector. The tests here are of its
// command line. The rest are in scenes/, by subject, and what they share is in harness/.
import file_details
import io
import json
import system { FileTime }
import server/scenarios {
  CommandResult, FakeResponse, Peers, becomes_true, main_host, peer_address, power_loss, read_file,
  run_command, set_peer, start_command, wait, write_file,
}
import ./harness/collector { FakeCollector, keeps_to, stored }
import ./harness/commands {
  SetAsideCounts, arguments, at_each_file_operation, file_rows, refusal, ship, ship_acme,
  ship_and_count_set_aside, signal_at_each_file_operation, status_arguments, status_of,
}
import ./harness/files {
  all_files, append, files_kept, lines_set_aside, numbered, on_machine, spool_entries, spool_names,
  too_large,
}
import ./harness/limits {
  Fleet, Limits, Removal, TenantLimits, configure_acme, remove_all, tiny, usual, write_limits,
}
import ./harness/tables { FileRow, ReportRow, StatusRow, reported }

with scenarios, Peers = FakeCollector {}

// Runs a scene on a machine that has the usual config, and an empty folder for each tenant.
pub fn with_shipper(scene: fn()) {
  config = json.encode(usual)
  files: [(Str, [u8])] = [("limits", config), ("spool/acme/.keep", ""), ("spool/bolt/.keep", "")]
  _ = peer_address("collector")
  scenarios.run(main, autostart: false, files: files, scene)
}

test "a line that's too large is set aside and reported, and its neighbors are shipped" {
  with_shipper(() => {
    long = "x".repeat(20) + "\n"
    append("acme", "log", "one\n{long}two\n")
    outcome = ship()
    expect outcome.exit_code == 0 and stored("acme") == "one\ntwo\n"
    (message, some(path)) = outcome.stderr.trim().cut_last(' ') else panic("it names a file")
    expect message == `"acme": the line at byte 4 of log is too large to send, and is set aside in`
    expect read_file(path.trim_chars(`"`)) == long
  })
}

test "a line that would fill the state's disk waits for room, and stops no other tenant" {
  with_shipper(() => {
    long = "x".repeat(600_000) + "\n"
    append("acme", "log", "{long}after\n")
    append("bolt", "log", numbered("b", 10))

    // There's room for none of the line, or for only a part, beside the 16 MiB that's kept free.
    main_host().edit_disk(disk => { disk.free_bytes = each(0, 16 << 20) + 300_000 })
    outcome = ship()
    expect outcome.exit_code == 1 and outcome.stderr.contains("the disk is full")
    expect stored("acme") == "" and stored("bolt") == numbered("b", 10)

    main_host().edit_disk(disk => { disk.free_bytes = 20 << 20 })
    expect ship().exit_code == 0
    expect stored("acme") == "after\n" and lines_set_aside("acme") == [long]
  })
}

test "it refuses to start with a bad setting, or beside another shipper" {
  with_shipper(() => {
    expect refusal(arguments().replace("limits", "absent")).contains("no such file")
    expect refusal(arguments().replace("http", "ftp")).contains("an http or https URL")
    expect refusal(arguments().replace("--state state", "--state spool/acme")).contains("inside")
    expect refusal(arguments().replace("--state state", "--state .")).contains("inside")

    append("acme", "log", numbered("a", 10))
    first = start_command("{arguments()} --once")
    wait(1s)
    expect refusal(arguments()) == "shipper: another shipper is using state\n"
    expect first.wait_for_exit(1m) == 0

    configure_acme(burst: 0)
    expect refusal(arguments()).contains("tenants.acme.burst")
  })
}

test "a line waits while its tenant's set-aside folder is full, in this run and the next" {
  with_shipper(() => {
    lines = [too_large("a"), too_large("b"), too_large("c")]
    append("acme", "log", lines.join("") + "after\n")
    append("acme", "other", "other\n")
    append("bolt", "log", too_large("d"))
    configure_acme(max_set_aside_bytes: 12_287)
    expect ship_and_count_set_aside() == SetAsideCounts { exit_code: 1, acme: 2, bolt: 1 }
    expect stored("acme") == "other\n"
    expect ship_and_count_set_aside() == SetAsideCounts { exit_code: 1, acme: 0, bolt: 0 }
    expect ship().stderr.contains("max_set_aside_bytes")

    configure_acme(max_set_aside_bytes: 12_288)
    expect ship_and_count_set_aside() == SetAsideCounts { exit_code: 0, acme: 1, bolt: 0 }
    expect stored("acme") == "other\nafter\n"
    expect lines_set_aside("acme").sorted() == lines
  })
}

test "a wait for room to set lines aside is logged once, and ends when the folder is cleared" {
  with_shipper(() => {
    configure_acme(max_set_aside_bytes: 4096)
    for name in ["a", "b", "c"] { append("acme", name, "{too_large(name)}{name}\n") }
    shipper = start_command(arguments())
    wait(1m)
    append("acme", "b", "more\n")
    wait(1m)
    expect stored("acme") == "a\n"

    on_machine(() => io.remove_tree("state/acme/set-aside"))
    expect becomes_true(11s, () => stored("acme") == "a\nc\n")
    waits = shipper.stderr().lines().filter(line => line.contains("max_set_aside_bytes"))
    expect waits.size == 1 and waits[0].contains("acme")
  })
}

test "a line that doesn't fit takes none of the room, and isn't reported as set aside" {
  with_shipper(() => {
    huge = too_large("a", 8193)
    append("acme", "a", each(huge, huge.replace("\n", "a")))
    append("acme", "b", too_large("b", 8192) + "after\n")
    configure_acme(max_set_aside_bytes: 8192)
    expect ship_and_count_set_aside() == SetAsideCounts { exit_code: 1, acme: 1, bolt: 0 }
    expect lines_set_aside("acme") == [too_large("b", 8192)] and stored("acme") == "after\n"
  })
}

type LongSize = Int where 21 <= it <= 9000
type SmallQuota = Int where 4096 <= it <= 20_000
data LongWrite { to_other_file: Bool, size: LongSize, ends_line: Bool, limit: SmallQuota }

test "a set-aside folder never grows past its limit, and every line gets there once there's room" (
  writes: [LongWrite; 6],
) {
  set_time_limit(120s)
  with_shipper(() => {
    var written = Map<Text, Text>()
    for number, write in writes {
      name = if write.to_other_file { "other" } else { "log" }
      text = "{number}".repeat(write.size) + if write.ends_line { "\n" } else { "" }
      append("acme", name, text)
      written.get_or_insert(name, "").add(text)
      append("bolt", "log", too_large("b"))

      configure_acme(max_set_aside_bytes: write.limit)
      before = files_kept("set-aside")
      _ = ship()
      after = files_kept("set-aside")
      expect after == before or after.sum(file => file.stat.size.round_up(4096)) <= write.limit
      expect lines_set_aside("bolt").size == number + 1
    }

    write_limits(usual)
    expect ship().exit_code == 0
    expect lines_set_aside("acme").map(line => copy line.trim_suffix("\n")).sorted()
      == written.values().flat_map(text => text.words().map(line => copy line)).sorted()
  })
}

test "files beyond max_files wait, while those with positions and other tenants carry on" {
  with_shipper(() => {
    for name in ["a", "b", "c"] { append("acme", name, too_large(name)) }
    append("bolt", "log", too_large("d"))
    configure_acme(max_files: 2)
    expect ship_and_count_set_aside() == SetAsideCounts { exit_code: 1, acme: 2, bolt: 1 }
    expect files_kept("positions").size == 2

    for name in ["a", "b", "c"] { append("acme", name, "{name}\n") }
    configure_acme(max_files: each(1, 2))
    outcome = ship()
    expect outcome.exit_code == 1 and outcome.stderr.contains("max_files")
    expect stored("acme") == "a\nb\n" and files_kept("positions").size == 2

    configure_acme(max_files: 3)
    expect ship_and_count_set_aside() == SetAsideCounts { exit_code: 0, acme: 1, bolt: 0 }
    expect stored("acme") == "a\nb\nc\n"
  })
}

test "a wait for a position is logged once, and ends when a file is removed" {
  with_shipper(() => {
    configure_acme(max_files: 1)
    for name in ["a", "b", "c"] { append("acme", name, "{name}\n") }
    shipper = start_command(arguments())
    wait(1m)
    expect stored("acme") == "a\n"

    on_machine(() => io.remove("spool/acme/a"))
    expect becomes_true(1s, () => stored("acme") == "a\nb\n")
    wait(1m)
    [message] = shipper.stderr().lines() else panic("there should be one message")
    expect message.contains("acme") and message.contains("max_files")
  })
}

test "a file with no whole line takes no position, and an empty one doesn't wait for one" {
  with_shipper(() => {
    configure_acme(max_files: 1)
    for (name, text) in [("a", "half"), ("b", "b\n"), ("c", "")] { append("acme", name, text) }
    expect ship().exit_code == 0 and stored("acme") == "b\n"
  })
}

test "a line that the collector refuses is set aside and reported, and the others are stored" {
  with_shipper(() => {
    append("bolt", "log", "a\nb\nc!\nd\n" + numbered("e", 6))
    outcome = ship()
    expect outcome.exit_code == 0 and stored("bolt") == "a\nb\nd\n" + numbered("e", 6)
    expect lines_set_aside("bolt") == ["c!\n"]
    expect Peers.refusals.map(refusal => refusal.body) == ["a\nb\nc!\nd\n", "c!\n", "c!\n", "c!\n"]
    expect Peers.arrivals.map(arrival => arrival.body.count("\n")) == [2, 4, 3]

    row = reported(outcome.stdout, "bolt")
    expect row.lines == 9 and row.failed_sends == 4 and row.set_aside == 1 and row.unfinished == 0
    expect outcome.stderr.contains(
      `"bolt": the line at byte 4 of log was refused with status 400, and is set aside in "state/bolt/`
    )
    expect keeps_to((Peers.arrivals + Peers.refusals).sorted_by(arrival => arrival.at), 5, 10)
  })
}

type LineKind = good | bad | long
type Tenths = Int where 1 <= it <= 30

test "just the bad lines are set aside and the rest are stored in order, through kills" (
  kinds: [LineKind; 10],
  lifetimes: [Tenths; 4],
) {
  set_time_limit(120s)
  with_shipper(() => {
    lines: List<Text> = List.filled_by(kinds.size, at => match kinds[at] {
      :good => "{at}\n"
      :bad => "{at}!\n"
      :long => too_large("{at}")
    })

    append("bolt", "log", lines.join(""))
    set_peer("collector", :slow(200ms))  // So a kill often comes between a request and its answer.
    for tenths in lifetimes {
      shipper = start_command(arguments())
      wait(100ms * tenths)
      shipper.signal(:kill)
      _ = shipper.wait_for_exit(1s)
    }

    expect ship().exit_code == 0
    expect stored("bolt") == lines.filter(line => line.size == 2).join("")
    expect lines_set_aside("bolt").sorted() == lines.filter(line => line.size > 2)
  })
}

test "whatever fails while a refused line is sought, it's stored or set aside, and never both" {
  set_time_limit(120s)
  with_shipper(() => {
    write_file("spool/acme/log", "a\nb!\nc\n")
    configure_acme(max_set_aside_bytes: 4096)
    _ = simulate(ship)

    append("acme", "log", "d\n")
    Peers.is_strict = each(true, false)
    expect ship().exit_code == 0
    if Peers.is_strict or not lines_set_aside("acme").is_empty() {
      expect stored("acme") == "a\nc\nd\n" and lines_set_aside("acme") == ["b!\n"]
    } else {
      expect stored("acme") == "a\nb!\nc\nd\n"
    }
  })
}

test "a refused line waits for room without being sent again, and other files carry on" {
  with_shipper(() => {
    configure_acme(max_set_aside_bytes: 4096)
    append("acme", "log", "a!\nb!\nc\n")
    append("acme", "other", "other\n")
    outcome = ship()
    expect outcome.exit_code == 1 and outcome.stderr.contains("max_set_aside_bytes")
    expect lines_set_aside("acme") == ["a!\n"] and stored("acme") == "other\n"

    refusals = Peers.refusals.size
    expect ship().exit_code == 1
    on_machine(() => io.remove_tree("state/acme/set-aside"))
    if each(true, false) {
      expect ship().exit_code == 0 and stored("acme") == "other\nc\n"
      expect lines_set_aside("acme") == ["b!\n"]
    } else {
      // The refusal was of that line, and not of whatever takes its place.
      on_machine(() => io.open_to_write("spool/acme/log").write_at(4, "b"))
      expect ship().exit_code == 0 and stored("acme") == "other\nbb\nc\n"
    }

    expect Peers.refusals.size == refusals
  })
}

test "one bad line among 1,000 is found in 15 requests, and full batches follow" {
  set_time_limit(120s)
  with_shipper(() => {
    write_limits(Limits {
      max_batch_bytes: 65536,
      fleet: Fleet { lines_per_second: 1000, burst: 1000 },
      tenants: Map.of_pairs([("acme", TenantLimits { lines_per_second: 1000, burst: 1000 })]),
    })

    Peers.max_bytes = 65536
    bad = each(0, 1, 149, 499, 500, 998, 999)
    lines: List<Text> = List.filled_by(bad + 2001, at => if at == bad { "!\n" } else { "{at}\n" })
    append("acme", "log", lines.join(""))
    expect ship().exit_code == 0 and stored("acme") == lines.join("").replace("!\n", "")
    expect lines_set_aside("acme") == ["!\n"]
    expect Peers.arrivals.last_items(2).all(arrival => arrival.body.count("\n") == 1000)
    expect Peers.arrivals.size - 2 + Peers.refusals.size <= 15

    requests = Peers.arrivals + Peers.refusals
    expect Set.of(requests.map(request => request.key)).size
      == Set.of(requests.map(request => request.body)).size
  })
}

test "a collector that refuses batches for their size gets every line, and none is set aside" {
  with_shipper(() => {
    Peers.refuses_over = each(3, 6, 9)
    append("bolt", "log", numbered("b", 10))
    expect ship().exit_code == 0 and stored("bolt") == numbered("b", 10)
    expect lines_set_aside("bolt").is_empty()
  })
}

test "--status shows each tenant's backlog, and makes no state folder" {
  with_shipper(() => {
    write_limits(Limits { ..usual, fleet: Fleet { ..usual.fleet, lines_per_second: 3 } })
    append("acme", "app.log", "first\nsecond\nthird\n")
    append("acme", "app.log.1", "older\nab")
    append("acme", "app.log.2", "oldest\n")
    for path in [".app.log.3", "old/app.log.4"] { write_file("spool/acme/{path}", "no\n") }
    append("bolt", "app.log", "north\nsouth\neast\nwest\n")
    append("bolt", "empty.log", "")
    before = all_files()
    stdout = """
      tenant  files  shipped  lines waiting  bytes waiting  catch-up  set aside
      acme        3        0              5             34        3s          0
      bolt        2        1              4             22        2s          0


      """
    expect run_command(status_arguments) == CommandResult { stdout }
    expect all_files() == before

    append("bolt", "app.log", too_large("x"))
    _ = ship()
    expect status_of("acme") == StatusRow { files: 3, shipped: 2, bytes: 2 }
    expect status_of("bolt") == StatusRow { files: 2, shipped: 2, set_aside: 1 }
  })
}

test "--status works beside a running shipper, and an unconfirmed batch is waiting" {
  with_shipper(() => {
    append("acme", "log", "one\n")
    _ = start_command(arguments())
    wait(3s)
    expect status_of("acme") == StatusRow { files: 1, shipped: 1 }

    Peers.answer_for_acme = FakeResponse { status: 503 }
    append("acme", "log", "two\nthree\n")
    wait(3s)
    expect status_of("acme") == StatusRow { files: 1, lines: 2, bytes: 10, catch_up: 1s }
  })
}

test "all of a file is waiting if it would be shipped from its beginning again" {
  with_shipper(() => {
    append("acme", "log", "one\ntwo\n")
    _ = ship()
    (text, expected) = each(
      ("uno\ndos\n", StatusRow { files: 1, lines: 2, bytes: 8, catch_up: 1s }),
      ("one\n", StatusRow { files: 1, lines: 1, bytes: 4, catch_up: 1s }),
      ("", StatusRow { files: 1, shipped: 1 }),
    )
    on_machine(() => io.open_to_write("spool/acme/log").resize(0))
    append("acme", "log", text)
    expect status_of("acme") == expected
  })
}

test "--status finds the position of a file that has come back, and leaves it as it is" {
  with_shipper(() => {
    append("acme", "log", "one\n")
    _ = ship()
    on_machine(() => io.rename("spool/acme/log", "away"))
    _ = ship()
    on_machine(() => io.rename("away", "spool/acme/log"))
    write_file("state/acme/positions/.left-by-a-crash", "")
    before = all_files()
    expect status_of("acme") == StatusRow { files: 1, shipped: 1 }
    expect all_files() == before
  })
}

test "--status adds up the lines of a file with two names once" {
  with_shipper(() => {
    append("acme", "log", "one\n")
    on_machine(() => file_details.make_hard_link("spool/acme/log", "spool/acme/same"))
    expect status_of("acme") == StatusRow { files: 2, lines: 1, bytes: 4, catch_up: 1s }
  })
}

test "--status names what it can't read, leaves that out and exits with 1" {
  with_shipper(() => {
    append("acme", "a", too_large("a"))
    _ = ship()
    append("acme", "b", "b\n")
    position = "state/acme/positions/{files_kept("positions")[0].name}"
    (path, expected) = each(
      ("spool/acme", StatusRow { set_aside: 1 }),
      ("spool/acme/b", StatusRow { files: 1, shipped: 1, set_aside: 1 }),
      ("state/acme/positions", StatusRow { set_aside: 1 }),
      (position, StatusRow { files: 1, lines: 1, bytes: 2, catch_up: 1s, set_aside: 1 }),
      (
        "state/acme/set-aside",
        StatusRow { files: 2, shipped: 1, lines: 1, bytes: 2, catch_up: 1s },
      ),
    )
    if path == position and each(true, false) {
      write_file(path, "damaged")
    } else {
      on_machine(() => file_details.chmod(system.any_path(path), 0))
    }

    expect status_of("acme", exit_code: 1) == expected
    expect run_command(status_arguments).stderr.contains(path)
  })
}

test "a rotation at any moment of a --status hides no backlog" {
  with_shipper(() => {
    append("acme", "log", "one\n")
    (row, _) = at_each_file_operation(
      40,
      () => status_of("acme"),
      () => {
        on_machine(() => io.rename("spool/acme/log", "spool/acme/log.1"))
        append("acme", "log", "")
      },
    )

    expect row == StatusRow { files: 1, lines: 1, bytes: 4, catch_up: 1s }
      or row == StatusRow { files: 2, shipped: 1, lines: 1, bytes: 4, catch_up: 1s }
  })
}

test "--status never calls a file shipped that has replaced a shipped one of its size and time" {
  with_shipper(() => {
    at_epoch = FileTime.from_seconds(0)
    append("acme", "1.log", "job 1 ok\n")
    on_machine(() => file_details.set_times("spool/acme/1.log", at_epoch, at_epoch))
    _ = ship()
    wait(1m)
    (rows, _) = at_each_file_operation(60, file_rows, () => {
      on_machine(() => io.remove("spool/acme/1.log"))
      append("acme", "2.log", "job 2 ok\n")
      on_machine(() => file_details.set_times("spool/acme/2.log", at_epoch, at_epoch))
    })

    expect rows == [FileRow { file: "acme/1.log", state: :shipped }]
      or rows == [FileRow { file: "acme/2.log", lines: 1, bytes: 9, state: :waiting }]
  })
}

test "--status doesn't go with --once, --files needs it, and only it needs no collector" {
  with_shipper(() => {
    expect refusal("{arguments()} --files").contains("--files needs --status")
    expect refusal("{status_arguments} --once").contains("--once")
    expect refusal(status_arguments.replace("--status", "--once")).contains("--collector is needed")
    expect run_command("{arguments()} --status").exit_code == 0
  })
}

test "--files shows each spool file's state" {
  with_shipper(() => {
    append("acme", "app.log", "first\n")
    append("acme", "app.log.1", "older\nab")
    append("acme", "app.log.2", "oldest\n")
    append("acme", "app.log.3", "x".repeat(30))
    append("bolt", "empty.log.1", "")
    _ = ship()
    append("bolt", "app.log", "north\nsou")
    configure_acme(remove_shipped: Removal { names: ["*.log.*", "APP.*", "app.lo?"] })
    before = all_files()
    stdout = """
      file              lines waiting  bytes waiting       state
      acme/app.log                  0              0     shipped
      acme/app.log.1                0              2  unfinished
      acme/app.log.2                0              0   removable
      acme/app.log.3                0              0  unfinished
      bolt/app.log                  1              9     waiting
      bolt/empty.log.1              0              0     shipped


      """
    expect run_command("{status_arguments} --files") == CommandResult { stdout }
    expect all_files() == before
  })
}

test "a file isn't removable while it's too young, or open for writing" {
  with_shipper(() => {
    configure_acme(remove_shipped: Removal { names: ["*"], after_seconds: 60 })
    append("acme", "log", "")
    wait(59s)
    expect file_rows() == [FileRow { file: "acme/log", state: :shipped }]
    wait(1s)
    expect file_rows() == [FileRow { file: "acme/log", state: :removable }]
    writer = on_machine(() => io.open_to_write("spool/acme/log"))
    expect file_rows() == [FileRow { file: "acme/log", state: :shipped }]
    on_machine(() => writer.add("still open"))
  })
}

test "--files goes by the names' bytes, and no name can break its table" {
  with_shipper(() => {
    for name in ["a\nb", "a", "B", "é", system.decode_file_name([0x80])] {
      append("acme", name, "")
    }

    expect file_rows().map(row => row.file) == ["acme/B", "acme/a", "acme/a�b", "acme/�", "acme/é"]
  })
}

test "just the shipped files that match are removed, and their positions go with them" {
  with_shipper(() => {
    for name in ["app.log", "app.log.2", ".app.log.3"] { append("acme", name, "one\n") }
    wait(1s)  // Files are ordered by their times.
    append("acme", "app.log.1", "older\nab")
    append("acme", "app.log.4", "x".repeat(30))
    append("acme", "app.log.5", "")
    append("acme", "app.log.6", "{too_large("a")}bad!\n")
    write_file("spool/acme/old.log.d/app.log.7", "")
    append("bolt", "app.log.1", "")
    on_machine(() => file_details.make_symlink("../bolt/app.log.1", "spool/acme/app.log.8"))
    if each(true, false) { expect ship().exit_code == 0 and spool_names().size == 9 }

    configure_acme(remove_shipped: Removal { names: ["*.log.*", "APP.*", "app.lo?"] })
    outcome = ship()
    expect outcome.exit_code == 0 and stored("acme") == "one\none\nolder\n"
    expect spool_names()
      == [".app.log.3", "app.log", "app.log.1", "app.log.4", "app.log.8", "old.log.d"]
    expect spool_names("bolt") == ["app.log.1"]
    expect outcome.stderr.lines().filter(line => line.contains("removed")).map(s => copy s).sorted()
      == ["2", "5", "6"].map(number => "\"acme\": removed app.log.{number}, which was shipped")
    expect files_kept("positions").size == 3 and lines_set_aside("acme").size == 3
  })
}

test "a file goes right after its last line is confirmed, though others have a backlog" {
  with_shipper(() => {
    configure_acme(remove_shipped: remove_all)
    append("acme", "a", "one\n")
    append("acme", "b", numbered("b", 100))
    Peers.answer_for_acme = FakeResponse { status: 503 }
    _ = start_command(arguments())
    wait(5s)
    expect spool_names() == ["a", "b"]
    Peers.answer_for_acme = none
    expect becomes_true(31s, () => stored("acme") == "one\n")
    wait(100ms)
    expect spool_names() == ["b"]
  })
}

test "a file that an earlier run shipped goes first, even if the collector is down" {
  with_shipper(() => {
    append("acme", "b", "one\n")
    _ = ship()
    append("acme", "a", "two\n")
    on_machine(() => {
      file_details.set_times("spool/acme/a", FileTime.from_seconds(0), FileTime.from_seconds(0))
    })

    configure_acme(remove_shipped: remove_all)
    set_peer("collector", :down)
    expect ship().exit_code == 1 and spool_names() == ["a"]
  })
}

test "a shipped file goes once it has a matching name, is old enough and has no writer" {
  with_shipper(() => {
    configure_acme(remove_shipped: Removal { names: ["log.*"], after_seconds: 60 })
    for name in ["log", "log.2", "log.3"] { append("acme", name, "{name}\n") }
    var writer: io.File? = on_machine(() => io.open_to_write("spool/acme/log.3"))
    _ = start_command(arguments())
    wait(59s)
    expect spool_names() == ["log", "log.2", "log.3"]
    wait(12s)
    expect spool_names() == ["log", "log.3"]

    on_machine(() => io.rename("spool/acme/log", "spool/acme/log.1"))
    wait(1s)
    expect spool_names() == ["log.3"]
    on_machine(() => if writer.take() is some(file) { file.close() })
    wait(11s)
    expect spool_names().is_empty() and stored("acme") == "log\nlog.2\nlog.3\n"
  })
}

test "a removal that fails is logged once, is tried again, and holds up no shipping" {
  with_shipper(() => {
    configure_acme(remove_shipped: Removal { names: ["a"] })
    for name in ["a", "b"] { append("acme", name, "{name}\n") }
    on_machine(() => {
      for path in ["spool", "spool/acme"] { file_details.chmod(system.any_path(path), 0o555) }
    })

    expect ship().exit_code == 1 and stored("acme") == "a\nb\n"

    shipper = start_command(arguments())
    wait(1m)
    expect shipper.stderr() == `"acme": can't remove a: "spool/acme/a": access is denied` + "\n"
    on_machine(() => file_details.chmod("spool/acme", 0o755))
    wait(11s)
    expect spool_names() == ["b"] and stored("acme") == "a\nb\n"
  })
}

test "removing one of a file's names doesn't ship it again under another" {
  with_shipper(() => {
    configure_acme(remove_shipped: Removal { names: ["log.*"] })
    append("acme", "log.1", "one\n")
    other: Path = if each(true, false) { "spool/acme/same" } else { "elsewhere" }
    on_machine(() => file_details.make_hard_link("spool/acme/log.1", other))
    for _ in 0..2 {
      expect ship().exit_code == 0 and not spool_names().has("log.1")
    }

    on_machine(() => io.rename(other, "spool/acme/log.2"))
    expect ship().exit_code == 0 and stored("acme") == "one\n"
    expect spool_names().is_empty() and files_kept("positions").is_empty()
  })
}

type Meddling = rotate | append_line | replace_with_folder

test "whatever happens to its name during a removal, no line is lost or repeated" {
  set_time_limit(120s)
  with_shipper(() => {
    append("acme", "log.1", "one\n")
    _ = ship()
    configure_acme(remove_shipped: Removal { names: ["log.1"] })
    meddling = each(Meddling.all)
    (_, has_meddled) = at_each_file_operation(110, ship, () => {
      if meddling is not :append_line and read_file("spool/acme/log.1") is not none {
        on_machine(() => io.rename("spool/acme/log.1", "spool/acme/log.2"))
      }

      if meddling is :replace_with_folder {
        on_machine(() => io.make_folders("spool/acme/log.1"))
      } else {
        append("acme", "log.1", "two\n")
      }
    })

    if not has_meddled { return }
    expect ship().exit_code == 0
    if meddling is :replace_with_folder {
      expect stored("acme") == "one\n" and spool_names().has("log.1")
    } else {
      expect stored("acme") == "one\ntwo\n"
    }

    expect spool_names().all(name => name is "log.1" | "log.2")
  })
}

test "whatever fails during removals, each line is stored once, and each file goes in the end" {
  set_time_limit(120s)
  with_shipper(() => {
    write_file("spool/acme/a", "a\n")
    _ = ship()
    write_file("spool/acme/b", "b\n")
    write_file("spool/acme/c", "half")
    configure_acme(remove_shipped: remove_all)
    _ = simulate(ship)

    expect ship().exit_code == 0 and stored("acme") == "a\nb\n" and spool_names() == ["c"]
    power_loss()
    expect ship().exit_code == 0 and stored("acme") == "a\nb\n" and spool_names() == ["c"]
  })
}

test "a file that a kill left hidden is shown by its name, and put back if it can't be removed" {
  with_shipper(() => {
    append("acme", ".shipper-removing-log", "one\n")
    expect file_rows() == [FileRow { file: "acme/log", lines: 1, bytes: 4, state: :waiting }]
    if each(true, false) {
      configure_acme(remove_shipped: Removal { names: ["log"], after_seconds: 60 })
    }

    if each(true, false) {
      expect ship().exit_code == 0 and stored("acme") == "one\n" and spool_names() == ["log"]
    } else {
      wait(1s)
      append("acme", "log", "two\n")
      append("acme", "log.kept-1", "")
      expect ship().exit_code == 0 and stored("acme") == "one\ntwo\n"
      expect spool_names() == ["log", "log.kept-1", "log.kept-2"]
    }
  })
}

test "a signal or a kill at any moment of a removal loses nothing, though the name is used again" {
  set_time_limit(120s)
  with_shipper(() => {
    append("acme", "log", "one\n")
    _ = ship()
    configure_acme(remove_shipped: Removal { names: ["log"] })
    is_killed = each(true, false)
    signal_at_each_file_operation(110, if is_killed { :kill } else { :term })
    if not is_killed {
      expect spool_names() == if files_kept("positions").is_empty() { [] } else { ["log"] }
    }

    append("acme", "log", "two\n")
    expect ship().exit_code == 0 and stored("acme") == "one\ntwo\n" and spool_names().is_empty()
  })
}

test "one --once ships and removes more files than max_files, whatever other names they have" {
  with_shipper(() => {
    configure_acme(max_files: 1, remove_shipped: Removal { names: ["job-*"] })
    has_links = each(true, false)
    for name in ["job-1", "job-2", "job-3"] {
      append("acme", name, "{name}\n")
      if has_links {
        on_machine(() => file_details.make_hard_link("spool/acme/{name}", "./{name}"))
      }
    }

    append("acme", "job-", "")
    expect ship().exit_code == 0 and stored("acme") == "job-1\njob-2\njob-3\n"
    expect spool_names().is_empty()
      and files_kept("positions").size == if has_links { 1 } else { 0 }
  })
}

test "the room that a removal makes goes to the files that waited, in their order" {
  with_shipper(() => {
    configure_acme(max_files: 1, remove_shipped: Removal { names: ["job-*"] })
    append("acme", "job-held", "one\nt")
    _ = ship()
    oldest = each("job-old", "stays")
    for (name, text) in [(oldest, "old\n"), ("job-held", "wo\n"), ("job-new", "new\n")] {
      wait(1s)
      append("acme", name, text)
    }

    outcome = ship()
    expect outcome.stderr.count("max_files") == 1
    if oldest == "stays" {
      expect outcome.exit_code == 1 and stored("acme") == "one\ntwo\nold\n"
    } else {
      expect outcome.exit_code == 0 and stored("acme") == "one\ntwo\nold\nnew\n"
    }
  })
}

test "an operator sees what's removable, has it removed, and sees what's left" {
  with_shipper(() => {
    var limits = Limits { ..tiny, fleet: Fleet { ..tiny.fleet, lines_per_second: 3 } }
    limits.tenants["bolt"].lines_per_second = 100
    write_limits(limits)
    append("acme", "app.log", "first\nsecond\nthird\n")
    append("acme", "app.log.1", "older\nab")
    append("acme", "app.log.2", "oldest\n")
    append("bolt", "app.log", "north\nsouth\neast\nwest\n")
    append("bolt", "empty.log", "")
    expect ship_and_count_set_aside() == SetAsideCounts { exit_code: 0, acme: 5, bolt: 4 }

    rule = Removal { names: ["*.log.*", "APP.*", "app.lo?"] }
    limits.tenants["bolt"].remove_shipped = Removal { names: ["*"], after_seconds: 3600 }
    configure_acme(limits, remove_shipped: rule)
    expect file_rows() == [
      FileRow { file: "acme/app.log", state: :shipped },
      FileRow { file: "acme/app.log.1", bytes: 2, state: :unfinished },
      FileRow { file: "acme/app.log.2", state: :removable },
      FileRow { file: "bolt/app.log", state: :shipped },
      FileRow { file: "bolt/empty.log", state: :shipped },
    ]

    outcome = ship()
    expect outcome.exit_code == 0 and outcome.stderr.contains("app.log.2")
    expect reported(outcome.stdout, "acme") == ReportRow { unfinished: 1 }
    expect status_of("acme") == StatusRow { files: 2, shipped: 1, bytes: 2, set_aside: 5 }
    expect status_of("bolt") == StatusRow { files: 2, shipped: 2, set_aside: 4 }

    configure_acme(limits, remove_shipped: Removal { ..rule, after_seconds: -1 })
    expect refusal("{arguments()} --once").contains("after_seconds")
  })
}

test "a file whose line waits to be set aside isn't removed, and --status shows that line" {
  with_shipper(() => {
    fast = TenantLimits { lines_per_second: 100, burst: 100 }
    removing = TenantLimits { ..fast, remove_shipped: Removal { names: ["job-*"] } }
    write_limits(Limits {
      ..tiny,
      tenants: Map.of_pairs([
        ("cole", TenantLimits { ..removing, max_files: 1 }),
        ("bolt", TenantLimits { ..removing, max_set_aside_bytes: 4096 }),
        ("acme", fast),
      ]),
    })

    on_machine(() => io.rename("spool/acme", "spool/cole"))
    for (name, text) in [("1", "first\n"), ("2", "second\n"), ("3", "third\n"), ("", "")] {
      append("cole", "job-{name}", text)
    }

    append("bolt", "job-1", "fourth\nfifth\n")
    outcome = ship()
    expect outcome.exit_code == 1 and outcome.stderr.contains("max_set_aside_bytes")

    status = run_command(status_arguments)
    expect status.exit_code == 1 and status.stderr.contains("acme")
    expect status.stdout == """
      tenant  files  shipped  lines waiting  bytes waiting  catch-up  set aside
      cole        0        0              0              0        0s          3
      bolt        1        0              1              6        1s          1
      acme        0        0              0              0        0s          0


      """
  })
}

// This disk keeps no creation times, and gives a removed file's inode to the next new one.
test "after a kill during a removal, a new file with the same inode and lines is shipped" {
  set_time_limit(120s)
  with_shipper(() => {
    write_file("spool/acme/a", "done\n")
    _ = ship()
    configure_acme(remove_shipped: remove_all)
    signal_at_each_file_operation(130, :kill)
    if each(true, false) { power_loss() }
    write_file("spool/acme/b", "done\n")
    expect ship().exit_code == 0 and stored("acme") == "done\ndone\n" and spool_names().is_empty()
  })
}

test "a skipped file isn't shipped, reported, logged or removed, and other tenants' are shipped" {
  with_shipper(() => {
    configure_acme(remove_shipped: each(none, remove_all), skip_names: ["*.gz", "*.tmp"])
    append("acme", "a.gz", "one\n{too_large("x")}half")
    append("acme", "empty.gz", "")
    append("acme", "locked.tmp", "two\n")
    on_machine(() => file_details.chmod("spool/acme/locked.tmp", 0))
    append("bolt", "a.gz", "three\n")
    before = spool_entries()

    outcome = ship()
    expect outcome.exit_code == 0 and outcome.stderr == ""
    expect reported(outcome.stdout, "acme") == ReportRow {}
    expect stored("acme") == "" and stored("bolt") == "three\n"
    expect spool_entries() == before and files_kept("positions").is_empty()
  })
}

test "a file is shipped once it's renamed, or its pattern is taken out" {
  with_shipper(() => {
    configure_acme(skip_names: ["*.gz", "*.tmp"])
    append("acme", "a.gz", "one\n")
    append("acme", "upload.tmp", "two\n")
    shipper = start_command(arguments())
    wait(15s)
    expect stored("acme") == ""
    on_machine(() => io.rename("spool/acme/upload.tmp", "spool/acme/upload.log"))
    expect becomes_true(1s, () => stored("acme") == "two\n")

    shipper.signal(:term)
    expect shipper.wait_for_exit(1s) == 143 and shipper.stderr() == ""
    configure_acme(skip_names: ["*.tmp"])
    expect ship().exit_code == 0 and stored("acme") == "two\none\n"
  })
}

test "a file that's skipped for days carries on from its position, and isn't unfinished meanwhile" {
  with_shipper(() => {
    append("acme", "log.1", "one\ntw")
    expect reported(ship().stdout, "acme").unfinished == 1
    configure_acme(skip_names: ["*.1"])
    expect reported(ship().stdout, "acme").unfinished == 0

    append("acme", "log.1", "o\n")
    wait(49h)
    expect ship().exit_code == 0 and stored("acme") == "one\n"
    on_machine(() => io.rename("spool/acme/log.1", "spool/acme/log.2"))
    expect ship().exit_code == 0 and stored("acme") == "one\ntwo\n"
  })
}

test "a file with a skipped name is still shipped and removed under its other one" {
  with_shipper(() => {
    configure_acme(remove_shipped: remove_all, skip_names: ["*.gz"])
    append("acme", "log", "one\n")
    on_machine(() => file_details.make_hard_link("spool/acme/log", "spool/acme/a.gz"))
    expect ship().exit_code == 0 and stored("acme") == "one\n" and spool_names() == ["a.gz"]
    write_limits(usual)
    expect ship().exit_code == 0 and stored("acme") == "one\n"
  })
}

test "a skipped file that was never begun takes none of max_files" {
  with_shipper(() => {
    append("acme", "a.gz", "one\n")
    configure_acme(max_files: 1, skip_names: ["*.gz"])
    append("acme", "log", "two\n")
    outcome = ship()
    expect outcome.exit_code == 0 and outcome.stderr == "" and stored("acme") == "two\n"
    expect files_kept("positions").size == 1
  })
}

test "a kill and a power cut repeat nothing of a removed file whose other name is skipped" {
  set_time_limit(120s)
  with_shipper(() => {
    write_file("spool/acme/a", "one\n")
    _ = ship()
    on_machine(() => file_details.make_hard_link("spool/acme/a", "spool/acme/a.gz"))
    write_file("spool/acme/b", "two\n")
    on_machine(() => io.sync("spool/acme"))
    configure_acme(max_files: 1, remove_shipped: Removal { names: ["a"] }, skip_names: ["*.gz"])
    signal_at_each_file_operation(200, :kill)
    expect ship().exit_code == 1  // The file still has the only position, under its other name.
    power_loss()
    configure_acme(max_files: 2, remove_shipped: Removal { names: ["a"] }, skip_names: ["*.gz"])
    expect ship().exit_code == 0 and stored("acme") == "one\ntwo\n"
    expect spool_names() == ["a.gz", "b"]
  })
}

test "a file that a kill left hidden is put back with no message, if it's now skipped" {
  with_shipper(() => {
    append("acme", "a.gz", "one\n")
    _ = ship()
    on_machine(() => io.rename("spool/acme/a.gz", "spool/acme/.shipper-removing-a.gz"))
    (pattern, is_taken, names) = each(
      ("*.gz", false, "a.gz"),
      ("a.*", true, "a.gz a.gz.kept-1"),
      ("*.gz", true, "a.gz kept-1.a.gz"),
      ("a.gz", true, ".shipper-removing-a.gz a.gz"),
    )
    if is_taken { append("acme", "a.gz", "two\n") }
    configure_acme(remove_shipped: remove_all, skip_names: [pattern])

    outcome = ship()
    expect outcome.exit_code == 0 and outcome.stderr == ""
    expect spool_names().join(" ") == names and stored("acme") == "one\n"
  })
}

test "a file with lines to ship is never put back under a name that's skipped" {
  with_shipper(() => {
    append("acme", ".shipper-removing-a.log", "one\n")
    wait(1s)
    append("acme", "a.log", "two\n")
    if each(true, false) {
      configure_acme(skip_names: ["*.log.*", ".*"])
      expect ship().exit_code == 0 and stored("acme") == "one\ntwo\n"
      expect spool_names() == ["a.log", "kept-1.a.log"]
    } else {
      configure_acme(skip_names: ["*-*"])
      outcome = ship()
      expect outcome.exit_code == 1 and outcome.stderr.contains("can't remove a.log")
      on_machine(() => io.remove("spool/acme/a.log"))
      expect ship().exit_code == 0 and stored("acme") == "two\none\n"
    }
  })
}

test "--status leaves a skipped file out of every count, and --files shows it as skipped" {
  with_shipper(() => {
    append("acme", "shipped.gz", "one\n")
    _ = ship()
    write_file("state/acme/positions/{files_kept("positions")[0].name}", "damaged")
    for name in ["locked.gz", "log", ".shipper-removing-old.gz"] { append("acme", name, "two\n") }
    on_machine(() => {
      file_details.chmod("spool/acme/locked.gz", 0)
      file_details.make_hard_link("spool/acme/log", "spool/acme/same.gz")
      io.make_folders("spool/acme/folder.gz")
    })

    configure_acme(remove_shipped: remove_all, skip_names: ["*.gz"])
    before = all_files()
    expect status_of("acme") == StatusRow { files: 1, lines: 1, bytes: 4, catch_up: 1s }
    expect file_rows() == [
      FileRow { file: "acme/locked.gz", state: :skipped },
      FileRow { file: "acme/log", lines: 1, bytes: 4, state: :waiting },
      FileRow { file: "acme/old.gz", state: :skipped },
      FileRow { file: "acme/same.gz", state: :skipped },
      FileRow { file: "acme/shipped.gz", state: :skipped },
    ]

    expect all_files() == before and run_command(status_arguments).stderr == ""
  })
}

test "an operator tries some patterns, ships with them, and takes one out" {
  with_shipper(() => {
    configure_acme(tiny, skip_names: ["*.gz", "*.tmp"])
    append("acme", "app.log", "first\nsecond\n")
    append("acme", "app.log.2.gz", "garbage\nmore")
    append("acme", "empty.gz", "")
    append("acme", "upload.tmp", "uploading\n")
    append("acme", "OLD.GZ", "upper\n")
    append("acme", "x.gz.log", "inner\n")
    append("acme", ".hidden.gz", "hidden\n")
    append("bolt", "app.log.2.gz", "north\n")
    expect status_of("acme") == StatusRow { files: 3, lines: 4, bytes: 25, catch_up: 2s }
    expect status_of("bolt") == StatusRow { files: 1, lines: 1, bytes: 6, catch_up: 1s }
    stdout = """
      file               lines waiting  bytes waiting    state
      acme/OLD.GZ                    1              6  waiting
      acme/app.log                   2             13  waiting
      acme/app.log.2.gz              0              0  skipped
      acme/empty.gz                  0              0  skipped
      acme/upload.tmp                0              0  skipped
      acme/x.gz.log                  1              6  waiting
      bolt/app.log.2.gz              1              6  waiting


      """
    expect run_command("{status_arguments} --files") == CommandResult { stdout }

    configure_acme(tiny, remove_shipped: remove_all, skip_names: ["*.gz", "*.tmp"])
    expect ship_and_count_set_aside() == SetAsideCounts { exit_code: 0, acme: 4, bolt: 1 }
    expect file_rows() == [
      FileRow { file: "acme/app.log.2.gz", state: :skipped },
      FileRow { file: "acme/empty.gz", state: :skipped },
      FileRow { file: "acme/upload.tmp", state: :skipped },
      FileRow { file: "bolt/app.log.2.gz", state: :shipped },
    ]

    configure_acme(tiny, skip_names: ["*.gz"])
    expect ship_and_count_set_aside() == SetAsideCounts { exit_code: 0, acme: 1, bolt: 0 }
  })
}

test "a log between two skipped files gets the only position, and bad patterns are refused" {
  with_shipper(() => {
    configure_acme(tiny, max_files: 1, skip_names: ["*.gz", "*.tmp"])
    append("acme", "a.gz", "garbage\n")
    append("acme", "app.log", "first\nsecond\n")
    append("acme", "z.tmp", "uploading\n")
    append("bolt", "app.log", "north\nab")
    outcome = ship()
    expect outcome.exit_code == 0
    expect reported(outcome.stdout, "acme") == ReportRow { set_aside: 2 }
    expect reported(outcome.stdout, "bolt") == ReportRow { set_aside: 1, unfinished: 1 }

    configure_acme(tiny, skip_names: if each(true, false) { ["*.gz", ""] } else { [] })
    expect refusal(each(status_arguments, "{arguments()} --once")).contains("skip_names")
  })
}

test "a log that's renamed to a skipped name halfway is finished, and isn't removed" {
  with_shipper(() => {
    configure_acme(remove_shipped: remove_all, skip_names: ["*.log.1"])
    append("acme", "app.log", numbered("a", 10))
    shipper = start_command(arguments())
    wait(2s)
    shipper.signal(each(:term, :kill))
    _ = shipper.wait_for_exit(1s)
    expect stored("acme") == numbered("a", 3)

    on_machine(() => io.rename("spool/acme/app.log", "spool/acme/app.log.1"))
    expect status_of("acme") == StatusRow { files: 1, lines: 7, bytes: 21, catch_up: 4s }
    expect file_rows() == [FileRow { file: "acme/app.log.1", lines: 7, bytes: 21, state: :waiting }]
    expect ship().exit_code == 0 and stored("acme") == numbered("a", 10)
    expect status_of("acme") == StatusRow { files: 1, shipped: 1 }
    expect file_rows() == [FileRow { file: "acme/app.log.1", state: :shipped }]
  })
}

test "a begun log that's skipped keeps its position, so a new file waits and nothing is repeated" {
  with_shipper(() => {
    append("acme", "app.log", "one\n")
    _ = ship()
    configure_acme(max_files: 1, skip_names: ["app.log"])
    append("acme", "next.log", "two\n")
    outcome = ship()
    expect outcome.exit_code == 1 and outcome.stderr.contains("max_files")

    configure_acme(max_files: 2)
    expect ship().exit_code == 0 and stored("acme") == "one\ntwo\n"
  })
}

test "a log is begun once its first batch is on its way, even if that's never confirmed" {
  with_shipper(() => {
    configure_acme(skip_names: ["*.1"])
    append("acme", "log", "one\n")
    set_peer("collector", :status(503))
    _ = ship()
    set_peer("collector", :ok)
    on_machine(() => io.rename("spool/acme/log", "spool/acme/log.1"))
    expect file_rows() == [FileRow { file: "acme/log.1", lines: 1, bytes: 4, state: :waiting }]
    expect ship().exit_code == 0 and stored("acme") == "one\n"
  })
}

test "a file that would begin again goes by its skipped name, whether it's rewritten or new" {
  with_shipper(() => {
    configure_acme(skip_names: ["*.1"])
    append("acme", "log", "one\n")
    if each(true, false) { set_peer("collector", :status(503)) }
    _ = ship()
    set_peer("collector", :ok)
    on_machine(() => if each(true, false) {
      io.remove("spool/acme/log")
    } else {
      io.rename("spool/acme/log", "spool/acme/log.1")
      io.open_to_write("spool/acme/log.1").resize(0)
    })

    append("acme", "log.1", "uno\ndos\nhalf")
    expect file_rows() == [FileRow { file: "acme/log.1", state: :skipped }]
    outcome = ship()
    expect outcome.exit_code == 0 and outcome.stderr == "" and not stored("acme").contains("uno")
    expect reported(outcome.stdout, "acme") == ReportRow {}
  })
}

test "a copy that's written over a begun log during its turn isn't shipped under a skipped name" {
  with_shipper(() => {
    configure_acme(skip_names: ["*.1"])
    append("acme", "log", "one\n")
    _ = ship()
    on_machine(() => io.rename("spool/acme/log", "spool/acme/log.1"))
    append("acme", "log.1", numbered("a", 30))
    shipper = start_command("{arguments()} --once")
    wait(1s)
    on_machine(() => io.open_to_write("spool/acme/log.1").write_at(0, numbered("copy", 30)))
    expect shipper.wait_for_exit(1m) == 0 and not stored("acme").contains("copy")
  })
}

test "a position from before names were saved carries on, and gets the name of its next batch" {
  with_shipper(() => {
    append("acme", "log", "one\n")
    _ = ship()
    path = "state/acme/positions/{files_kept("positions")[0].name}"
    saved = read_file(path) else panic("it has a position")
    (earlier_fields, some(_)) = saved.cut_text(`,"begun_as"`) else panic("the name comes last")
    write_file(path, earlier_fields + "}")

    configure_acme(skip_names: ["*.1"])
    append("acme", "log", "two\n")
    _ = ship()
    append("acme", "log", "three\n")
    on_machine(() => io.rename("spool/acme/log", "spool/acme/log.1"))
    expect ship().exit_code == 0 and stored("acme") == "one\ntwo\nthree\n"
  })
}

test "an operator stops a begun log, and the next one waits until max_files is raised" {
  with_shipper(() => {
    append("acme", "app.log", "first\nsecond\n")
    append("acme", "next.log", "third\n")
    configure_acme(tiny, max_files: 1, skip_names: ["next.log"])
    expect ship_acme() == ReportRow { set_aside: 2 }
    configure_acme(tiny, max_files: 1, skip_names: ["app.log"])
    expect ship_acme(exit_code: 1, error_has: "max_files") == ReportRow {}
    expect file_rows() == [
      FileRow { file: "acme/app.log", state: :skipped },
      FileRow { file: "acme/next.log", lines: 1, bytes: 6, state: :waiting },
    ]
    configure_acme(tiny, max_files: 2)
    expect ship_acme() == ReportRow { set_aside: 1 }
  })
}

test "an operator stops a log halfway, and it carries on when the pattern is taken out" {
  with_shipper(() => {
    append("acme", "debug.log", "first\nsecond\nthird\n")
    configure_acme(tiny, max_set_aside_bytes: 4096)
    expect ship_acme(exit_code: 1, error_has: "max_set_aside_bytes") == ReportRow { set_aside: 1 }
    configure_acme(tiny, skip_names: ["debug.*"])
    expect ship_acme() == ReportRow {}
    write_limits(tiny)
    expect ship_acme() == ReportRow { set_aside: 2 }
  })
}

test "a log gets the only position, beside a hidden, an empty and a skipped file" {
  with_shipper(() => {
    append("acme", ".lock", "12345\n")
    append("acme", "error.log", "")
    append("acme", "old.gz", "garbage\n")
    append("acme", "two.log", "second\n")
    configure_acme(tiny, max_files: 1, skip_names: ["*.gz"])
    expect ship_acme() == ReportRow { set_aside: 1 }
  })
}

test "an operator sees the files that a kill left hidden, and a run puts them back" {
  with_shipper(() => {
    configure_acme(tiny, skip_names: ["*.gz"])
    append("acme", "app.log", "toolong")
    append("acme", ".shipper-removing-old.log", "first\n")
    append("acme", ".shipper-removing-pack.gz", "garbage\n")
    expect file_rows() == [
      FileRow { file: "acme/app.log", bytes: 7, state: :unfinished },
      FileRow { file: "acme/old.log", lines: 1, bytes: 6, state: :waiting },
      FileRow { file: "acme/pack.gz", state: :skipped },
    ]

    outcome = ship()
    expect outcome.exit_code == 0 and outcome.stderr.contains("old.log")
    expect reported(outcome.stdout, "acme") == ReportRow { set_aside: 2, unfinished: 1 }
    expect spool_names() == ["app.log", "old.log", "pack.gz"]
    expect file_rows() == [
      FileRow { file: "acme/app.log", state: :unfinished },
      FileRow { file: "acme/old.log", state: :shipped },
      FileRow { file: "acme/pack.gz", state: :skipped },
    ]
  })
}

test "a hidden file whose name was taken is shipped too, though another tenant has no folder" {
  with_shipper(() => {
    write_limits(tiny)
    on_machine(() => io.remove_tree("spool/bolt"))
    append("acme", ".shipper-removing-app.log", "first\n")
    append("acme", "app.log", "second\n")
    outcome = ship()
    expect outcome.exit_code == 1 and outcome.stderr.contains("bolt")
    expect reported(outcome.stdout, "acme") == ReportRow { set_aside: 2 }
    expect reported(outcome.stdout, "bolt") == ReportRow {}

    status = run_command("{status_arguments} --files")
    expect status.exit_code == 1 and status.stderr.contains("bolt")
    expect status.stdout == """
      file                 lines waiting  bytes waiting    state
      acme/app.log                     0              0  shipped
      acme/app.log.kept-1              0              0  shipped


      """
  })
}

test "a run is refused if its state is in the spool, a field is misspelled, or it has --files" {
  with_shipper(() => {
    write_limits(tiny)
    append("acme", "app.log", "first\n")
    in_spool = arguments().replace("--state state", "--state spool/state")
    expect refusal("{in_spool} --once").contains("inside")
    expect refusal("{arguments()} --files").contains("--status")

    configure_acme(tiny, max_files: 5)
    config = read_file("limits") else panic("it was written")
    write_file("limits", config.replace("max_files", "max_file"))
    expect refusal("{arguments()} --once").contains("max_file")
  })
}
