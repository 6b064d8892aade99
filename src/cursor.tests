import json
import system { FakeDisk, no_limit }
import unix
import ./config
import ./set_aside { NoRoom }

with Fs, Disk, FileInfo, FileControl = FakeDisk.new()

fn open_log() -> Cursor { Cursor.open(io.open("log"), "log", "position") }

fn append(text: Str) { io.open_to_write("log").add(text) }

// Replaces what's in the file, and keeps its inode.
fn rewrite(text: Str) {
  io.open_to_write("log").resize(0)
  append(text)
}

// Reads all that's new, as one run of the shipper would.
fn read_on() -> Text {
  var cursor = open_log()
  bytes = cursor.peek(10_000, no_limit)
  cursor.advance(bytes)
  cursor.close()
  bytes.utf8_lossy()
}

// Begins a batch of all that's new, and crashes. Returns the batch and its key.
fn send_and_crash() -> (Text, Text) {
  var cursor = open_log()
  body = cursor.peek(100, no_limit)
  (body.utf8_lossy(), cursor.begin_batch(body))
}

test "each run reads only what was added" {
  first = each("a\n", "a\n".repeat(2000))
  append(first)
  expect read_on() == first
  expect read_on() == ""
  append("b\n")
  expect read_on() == "b\n"
}

test "a file that was rewritten is read from its beginning, whatever its new size" {
  append("aa\n")
  _ = read_on()
  contents = each("", "b\n", "bb\n", "bb\ncc\n")
  rewrite(contents)
  expect read_on() == contents
}

test "a change is noticed if it's within the 1,024 bytes before the place" {
  append("a".repeat(1999) + "\n")
  _ = read_on()
  back = each(1, 1024, 1025)
  io.open_to_write("log").write_at(2000 - back, "b")
  expect read_on().size == if back <= 1024 { 2000 } else { 0 }
}

test "a rewritten file is read once, on a disk that keeps creation times" {
  for (contents, expected) in [("a\n", "a\n"), ("b\n", "b\n"), ("b\n", "")] {
    rewrite(contents)
    FileInfo.id_of.answer_next(:ok(unix.FileIdentity { mount: 1, created: 100 }))
    expect read_on() == expected
  }
}

test "a new file with an old one's inode and first lines is read from its beginning" {
  append("a\n")
  for created in [100, 200] {
    FileInfo.id_of.answer_next(:ok(unix.FileIdentity { mount: 1, created }))
    expect read_on() == "a\n"
  }
}

test "an unconfirmed batch is sent again as it was, though the file has grown" {
  append("a\n")
  first = send_and_crash()
  append("b\n")
  expect send_and_crash() == first
}

test "a read stops at the end that it's given, unless that would cut an unconfirmed batch" {
  append("a\nb\n")
  var cursor = open_log()
  expect cursor.peek(100, end: 3) == "a\nb".bytes

  _ = send_and_crash()
  cursor = open_log()
  expect cursor.peek(100, end: each(0, 2)) == "a\nb\n".bytes
}

test "different batches have different keys, even with the same lines or the same offset" {
  append("a\n")
  (_, first) = send_and_crash()
  rewrite("b\n")
  (_, second) = send_and_crash()
  _ = read_on()
  append("b\n")
  (_, third) = send_and_crash()
  expect Set.of([first, second, third]).size == 3
}

test "a line gets a new key if its file was seen truncated since the same one was sent" {
  append("up\n")
  (_, first) = send_and_crash()
  rewrite("")
  expect split_on() == ""
  append("up\n")
  expect send_and_crash().1 != first
}

test "an unconfirmed batch doesn't cut a line of a rewritten file" {
  append("a\n")
  _ = send_and_crash()
  rewrite("longer\n")
  expect read_on() == "longer\n"
}

test "a damaged position isn't taken for a new file" {
  append("a\n")
  impossible = Position { ..new_position(none), long_line_bytes: 1 }
  io.save("position", each("", "junk", "{json.encode(impossible)}"))
  expect read_on() fails io.Error { reason: :invalid, .. }
}

test "a passing disk error isn't taken for a new file" {
  append("a\n")
  _ = read_on()
  if each(true, false) {
    Fs.read.answer_next(:failed(:denied))
  } else {
    FileInfo.id_of.answer_next(:failed(:denied))
  }

  expect read_on() fails io.Error { reason: :denied, .. }
  expect read_on() == ""
}

test "no batch is begun in a file that can't be synced, unless it has nothing to sync" {
  append("a\n")
  Disk.sync_yielding.answer_next(:failed(:full))
  expect send_and_crash() fails io.Error { reason: :full, .. }
  expect not io.exists("position")

  Disk.sync_yielding.answer_next(:failed(each(:read_only, :unsupported)))
  expect send_and_crash().0 == "a\n"
}

test "a confirmed batch doesn't limit the next one" {
  append("a\n")
  _ = send_and_crash()
  _ = read_on()
  append("b\nc\n")
  expect read_on() == "b\nc\n"
}

// Deals with all that's new under a limit of 4 bytes, and returns what would be shipped.
fn split_on(saves: Bool = true, limit: config.SetAsideLimit = 1 << 30) -> Text {
  var cursor = open_log(), shipped = "", folder = SetAsideFolder.new("aside", limit)
  loop {
    pieces = cursor.next_pieces(batches.Limits { max_bytes: 4, max_lines: 10 }, no_limit)
    if pieces.is_empty() { break }
    for piece in pieces {
      match piece {
        :batch(batch) => shipped.add(batch.body.utf8_lossy())
        :too_large(part) => _ = cursor.set_aside(part, edit folder)
      }

      cursor.advance(piece.bytes())
    }
  }

  if saves { cursor.close() }
  shipped
}

fn lines_set_aside() -> List<Text> {
  io.list_names("aside").map(name => io.read_text("aside/{name}")).sorted()
}

test "each line that's too large gets a file of its own" {
  long = "x".repeat(each(4, 5, copy_size + 3, copy_size + 4, copy_size * 2)) + "\n"
  append("a\n{long}yyyyy\nb\n")
  expect split_on() == "a\nb\n"
  expect lines_set_aside() == [long, "yyyyy\n"]
}

test "the end of a line that's too large isn't shipped when it arrives later" {
  append("xxxxx")
  expect split_on() == ""
  append("x\na\n")
  expect split_on() == "a\n"
  expect lines_set_aside() == ["xxxxxx\n"]
}

test "a line is set aside whole, though its first part's copy was removed to make room" {
  append("xxxxx")
  _ = split_on()
  io.remove_tree("aside")
  append("y\n")
  expect split_on() == "" and lines_set_aside() == ["xxxxxy\n"]
}

test "a line is set aside once, though a crash loses the progress" {
  append("xxxxxxx\n")
  _ = split_on(saves: false)
  _ = split_on()
  expect lines_set_aside() == ["xxxxxxx\n"]
}

test "a line that's set aside again has nothing left of its earlier copy" {
  append("xxxxxxxxx\n")
  _ = split_on(saves: false)
  rewrite("yyyyy\n")
  _ = split_on()
  expect lines_set_aside() == ["yyyyy\n"]
}

test "a part is only set aside if all of it fits beside the reserved room" {
  append("xxxxx")
  _ = split_on()
  append("x".repeat(99_999) + "\n")
  Fs.free_bytes = (16 << 20) + 99_999
  expect split_on() fails io.Error { reason: :full, .. }
  Fs.free_bytes = (16 << 20) + 100_000
  expect split_on() == "" and lines_set_aside() == ["x".repeat(100_004) + "\n"]
}

test "a line is only copied again if there's room for that too" {
  append("x".repeat(100_000))
  _ = split_on()
  io.remove_tree("aside")
  append("\n")
  Fs.free_bytes = (16 << 20) + 99_999
  expect split_on() fails io.Error { reason: :full, .. }
  expect lines_set_aside() == [""]
  Fs.free_bytes = 17 << 20
  expect split_on() == "" and lines_set_aside() == ["x".repeat(100_000) + "\n"]
}

test "a line that fills its folder is set aside again after a crash, and the next one waits" {
  line = "x".repeat(8191) + "\n"
  append(line)
  _ = split_on(saves: false, limit: 8192)
  append("yyyy\n")
  expect split_on(limit: 8192) fails NoRoom {}
  expect lines_set_aside() == [line]
}

test "a line is set aside if its blocks fit, and otherwise none of it is" {
  blocks = each(1, 64, 65, 129)
  line = "x".repeat(blocks * 4096 - 1) + "\n"
  append("{line}x{line}")
  limit = blocks * 4096 * 2 + each(0, 4095)
  expect split_on(limit: limit) fails NoRoom {}
  expect lines_set_aside() == [line]
}

test "a line is only copied again if all of it is within the limit" {
  append("x".repeat(4096))
  _ = split_on()
  io.remove_tree("aside")
  append("\n")
  expect split_on(limit: 8191) fails NoRoom {}
  expect lines_set_aside().is_empty()
  expect split_on(limit: 8192) == "" and lines_set_aside() == ["x".repeat(4096) + "\n"]
}

test "a file that's rewritten in the middle of a long line starts afresh" {
  append("xxxxx")
  _ = split_on()
  rewrite("a\nb\nc\n")
  expect split_on() == "a\nb\nc\n"
}

test "a large line that fits is found in a file that was rewritten during a longer one" {
  limits = batches.Limits { max_bytes: copy_size * 2, max_lines: 10 }
  append("x".repeat(limits.max_bytes))
  var cursor = open_log()
  for piece in cursor.next_pieces(limits, no_limit) { cursor.advance(piece.bytes()) }
  rewrite("y".repeat(copy_size) + "\n")
  expect cursor.next_pieces(limits, no_limit) is [:batch(_)]
}

// A run ends with its batch confirmed, or crashes once the collector has stored it.
type Step = write | empty_and_look | run(is_confirmed: Bool)

test "a collector that drops repeats stores each line that was sent once, though they're all alike" (
  steps: [Step; 8],
) {
  append("")
  var stored = Map<Text, Int>()         // each batch's size, by its key
  var sent_earlier = 0, sent_up_to = 0  // before the file was last emptied, and since
  for step in steps {
    match step {
      :write => append("up\n")
      :empty_and_look => {
        rewrite("")
        expect split_on() == ""
        sent_earlier += replace(edit sent_up_to, 0)
      }
      :run(is_confirmed) => {
        var cursor = open_log()
        body = cursor.peek(100, no_limit)
        if body.is_empty() { continue }
        stored[cursor.begin_batch(body)] = body.size
        sent_up_to = cursor.offset() + body.size
        if is_confirmed { cursor.advance(body) }
        cursor.close()
      }
    }
  }

  expect stored.values().sum() == sent_earlier + sent_up_to
}

type PartSize = Int where 1 <= it <= 9
type Tidying = keep | remove | cut_to(PartSize)

test "a line's set-aside file ends up as that line, whatever is tidied away meanwhile" (
  parts: [(Tidying, PartSize); 4],
) {
  var line = "long"
  append("a\n{line}")
  expect split_on() == "a\n"
  for number, (tidying, size) in parts {
    path: Path = "aside/{io.list_names("aside")[0]}"
    match tidying {
      :keep => {}
      :remove => io.remove(path)
      :cut_to(kept) => io.save(path, line.first_bytes(kept))
    }

    part = "{number}".repeat(size) + if number == 3 { "\nb\n" } else { "" }
    append(part)
    line.add(part.trim_suffix("b\n"))
    expect split_on() == if number == 3 { "b\n" } else { "" }
    expect lines_set_aside() == [line]
  }
}

// Each batch costs some 50 bytes of memory beside its lines.
test "a read of many tiny batches holds only a thousand at a time, and the rest follow" {
  append("\n".repeat(2500))
  limits = batches.Limits { max_bytes: 1 << 20, max_lines: 1 }
  var cursor = open_log()
  for expected in [1000, 1000, 500, 0] {
    pieces = cursor.next_pieces(limits, no_limit)
    expect pieces.size == expected
    for piece in pieces { cursor.advance(piece.bytes()) }
  }
}
