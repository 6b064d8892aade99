import system { FakeDisk }

with Fs, Disk, FileInfo, FileControl = FakeDisk.new()

test "a position keeps its form on disk, with a creation time, without one, and when it's marked" {
  created = each(`"created":100,`, "", `"created":-9223372036854775808,`)
  saved = `{"stream":"0b6f1c52-7d0e-4a39-9c55-2f8e6a1d3b47",`
    + created
    + `"offset":8,"tail_hash":"aa","unconfirmed":4,"long_line_bytes":2,`
    + `"refused":{"hash":"bb","status":400},"head":{"size":4,"hash":"cc"},"begun_as":"log"}`
  io.save("position", saved)
  expect json.encode(load("position") else panic("it was saved")) == saved
}

test "a position with no creation time is marked for removal, and unmarked, in place of that time" {
  io.save("log", "a\n")
  new_position(none).save(io.open("log"), "position")
  unmarked = io.read_text("position")
  mark_for_removal("position")
  expect io.read_text("position")
    == unmarked.replace(`"offset"`, `"created":-9223372036854775808,"offset"`)
  unmark_for_removal("position")
  expect io.read_text("position") == unmarked
}
