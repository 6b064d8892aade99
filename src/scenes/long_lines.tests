// Lines that are too large to send, and the room that they're given.
import io
import server/scenarios { Peers, becomes_true, main_host, read_file, start_command, wait }
import /src/harness/collector { FakeCollector, stored }
import /src/harness/commands { SetAsideCounts, arguments, ship, ship_and_count_set_aside }
import /src/harness/files { append, files_kept, lines_set_aside, numbered, on_machine, too_large }
import /src/harness/limits { configure_acme, usual, write_limits }
import /src/main { with_shipper }

with scenarios, Peers = FakeCollector {}

test "a line that's too large is set aside and reported, and its neighbors are shipped" {
  with_shipper(() => {
    long = "x".repeat(20) + "\n"
    append("acme", "log", "one\n{long}two\n")
    outcome = ship()
    expect outcome.exit_code == 0 and stored("acme") == "one\ntwo\n"
    (message, some(path)) = outcome.stderr.trim().cut_last(' ') else panic("it names a file")
    expect message == `"acme": the line at byte 4 of log is too large to send, and is set aside in`
    expect read_file(path.trim_chars(`"`)) == long
  })
}

test "a line waits while its tenant's set-aside folder is full, in this run and the next" {
  with_shipper(() => {
    lines = [too_large("a"), too_large("b"), too_large("c")]
    append("acme", "log", lines.join("") + "after\n")
    append("acme", "other", "other\n")
    append("bolt", "log", too_large("d"))
    configure_acme(max_set_aside_bytes: 12_287)
    expect ship_and_count_set_aside() == SetAsideCounts { exit_code: 1, acme: 2, bolt: 1 }
    expect stored("acme") == "other\n"
    expect ship_and_count_set_aside() == SetAsideCounts { exit_code: 1, acme: 0, bolt: 0 }
    expect ship().stderr.contains("max_set_aside_bytes")

    configure_acme(max_set_aside_bytes: 12_288)
    expect ship_and_count_set_aside() == SetAsideCounts { exit_code: 0, acme: 1, bolt: 0 }
    expect stored("acme") == "other\nafter\n"
    expect lines_set_aside("acme").sorted() == lines
  })
}

test "a wait for room to set lines aside is logged once, and ends when the folder is cleared" {
  with_shipper(() => {
    configure_acme(max_set_aside_bytes: 4096)
    for name in ["a", "b", "c"] { append("acme", name, "{too_large(name)}{name}\n") }
    shipper = start_command(arguments())
    wait(1m)
    append("acme", "b", "more\n")
    wait(1m)
    expect stored("acme") == "a\n"

    on_machine(() => io.remove_tree("state/acme/set-aside"))
    expect becomes_true(11s, () => stored("acme") == "a\nc\n")
    waits = shipper.stderr().lines().filter(line => line.contains("max_set_aside_bytes"))
    expect waits.size == 1 and waits[0].contains("acme")
  })
}

test "a line that doesn't fit takes none of the room, and isn't reported as set aside" {
  with_shipper(() => {
    huge = too_large("a", 8193)
    append("acme", "a", each(huge, huge.replace("\n", "a")))
    append("acme", "b", too_large("b", 8192) + "after\n")
    configure_acme(max_set_aside_bytes: 8192)
    expect ship_and_count_set_aside() == SetAsideCounts { exit_code: 1, acme: 1, bolt: 0 }
    expect lines_set_aside("acme") == [too_large("b", 8192)] and stored("acme") == "after\n"
  })
}

test "a line that would fill the state's disk waits for room, and stops no other tenant" {
  with_shipper(() => {
    long = "x".repeat(600_000) + "\n"
    append("acme", "log", "{long}after\n")
    append("bolt", "log", numbered("b", 10))

    // There's room for none of the line, or for only a part, beside the 16 MiB that's kept free.
    main_host().edit_disk(disk => { disk.free_bytes = each(0, 16 << 20) + 300_000 })
    outcome = ship()
    expect outcome.exit_code == 1 and outcome.stderr.contains("the disk is full")
    expect stored("acme") == "" and stored("bolt") == numbered("b", 10)

    main_host().edit_disk(disk => { disk.free_bytes = 20 << 20 })
    expect ship().exit_code == 0
    expect stored("acme") == "after\n" and lines_set_aside("acme") == [long]
  })
}

type LongSize = Int where 21 <= it <= 9000
type SmallQuota = Int where 4096 <= it <= 20_000
data LongWrite { to_other_file: Bool, size: LongSize, ends_line: Bool, limit: SmallQuota }

test "a set-aside folder never grows past its limit, and every line gets there once there's room" (
  writes: [LongWrite; 6],
) {
  set_time_limit(120s)
  with_shipper(() => {
    var written = Map<Text, Text>()
    for number, write in writes {
      name = if write.to_other_file { "other" } else { "log" }
      text = "{number}".repeat(write.size) + if write.ends_line { "\n" } else { "" }
      append("acme", name, text)
      written.get_or_insert(name, "").add(text)
      append("bolt", "log", too_large("b"))

      configure_acme(max_set_aside_bytes: write.limit)
      before = files_kept("set-aside")
      _ = ship()
      after = files_kept("set-aside")
      expect after == before or after.sum(file => file.stat.size.round_up(4096)) <= write.limit
      expect lines_set_aside("bolt").size == number + 1
    }

    write_limits(usual)
    expect ship().exit_code == 0
    expect lines_set_aside("acme").map(line => copy line.trim_suffix("\n")).sorted()
      == written.values().flat_map(text => text.words().map(line => copy line)).sorted()
  })
}
