import system { FakeDisk }
import unix

with Fs, Disk, FileInfo, FileControl = FakeDisk.new()

test "a position keeps its form on disk, with a creation time, without one, and when it's marked" {
  created = each(`"created":100,`, "", `"created":-9223372036854775808,`)
  saved = `{"stream":"0b6f1c52-7d0e-4a39-9c55-2f8e6a1d3b47",`
    + created
    + `"offset":8,"tail_hash":"aa","unconfirmed":4,"long_line_bytes":2,`
    + `"refused":{"hash":"bb","status":400},"head":{"size":4,"hash":"cc"},"begun_as":"log"}`
  io.save("position", saved)
  expect json.encode(load("position") else panic("it was saved")) == saved
}

test "a position with no creation time is marked for removal, and unmarked, in place of that time" {
  io.save("log", "a\n")
  new_position(none).save(io.open("log"), "position")
  unmarked = io.read_text("position")
  mark_for_removal("position")
  expect io.read_text("position")
    == unmarked.replace(`"offset"`, `"created":-9223372036854775808,"offset"`)
  unmark_for_removal("position")
  expect io.read_text("position") == unmarked
}

test "any saved creation time is written back as it was read" (number: Int) {
  expect json.encode(json.decode<Creation>("{number}")) == "{number}"
}

fn answer_creation_time(created: Int?) {
  FileInfo.id_of.answer_next(:ok(unix.FileIdentity { mount: 1, created }))
}

test "the three readers only differ about a file with the same creation time and other bytes" {
  (saved_time, file_time, text, starts_at, owner, shipped_up_to): (
    Int?,
    Int?,
    Str,
    Int,
    Owner,
    Int,
  ) = each(
    (100, 100, "a\n", 2, :this_file, 2),
    (none, none, "a\n", 2, :this_file, 2),
    (100, 200, "a\n", 0, :not_this_file, 0),
    (none, 100, "a\n", 0, :not_this_file, 0),
    (100, 100, "b\n", 2, :this_file, 0),
    (none, none, "b\n", 2, :rewritten_or_another, 0),
  )
  io.save("log", text)
  log = io.open("log")
  start = new_position(saved_time.map(time => Creation.at(time)))
  Position { ..start, offset: 2, tail_hash: hash("a\n") }.save(log, "position")

  for _ in 0..3 { answer_creation_time(file_time) }
  expect starting_position(log, "position").offset == starts_at
  expect owner_of(log, "position") == owner
  expect saved_progress(log, "position").offset == shipped_up_to
}
