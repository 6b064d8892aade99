// These tests have one tenant look at its folder by hand, so that they can choose what it finds.
import file_details
import system { FakeDisk, FakeLog }
import unix
import web
import ./batches
import ./buckets { Allowance }
import ./config { Quota, RemovalRule }
import ./harness/tables { reported }
import ./limiter { Buckets, FleetQueue }
import ./report { Tally }

const ample = Quota { max_set_aside_bytes: 1 << 30, max_files: 100 }
const allowance = Allowance { lines_per_second: 100, burst: 100 }
const address = "https://collector.example/ingest"

with Fs, Disk, FileInfo, FileControl = FakeDisk.new(),
  Http = web.FakeHttp { by_url: Map.of_pairs([(address, web.reply(204))]) },
  Buckets = limiter.new_buckets(allowance, [allowance]),
  FleetQueue = limiter.new_fleet_queue(),
  Tallies = Tally.new("acme")

fn new_shipment(quota: Quota = ample, take skip_names: config.Patterns? = none) -> Shipment {
  limits = batches.Limits { max_bytes: 20, max_lines: 10 }
  Shipment.new(
    Tenant { id: 0, name: "acme", allowance, limits, quota, skip_names },
    Collector { client: web.Client { site: web.site(address) }, max_attempts: 1 },
    Folders { spool: "spool", state: "state" },
  )
}

fn append(name: Str, text: Str) {
  io.make_folders("spool/acme")
  io.open_to_write("spool/acme/{name}").add(text)
}

// The body of every request, including repeats.
fn posted() -> List<Text> { Http.sent.map(request => request.body.utf8_lossy()) }

fn unfinished_lines() -> Int { reported(report.format(1), "acme").unfinished }

test "a file that one listing misses during its rename isn't shipped again" {
  var shipment = new_shipment()
  append("log", "one\n")
  expect shipment.ship_new_lines()

  // The listing has the old name, which is gone by the time that it's looked up.
  io.rename("spool/acme/log", "spool/acme/log.1")
  Fs.list.answer_next(:ok(["log"]))
  expect shipment.ship_new_lines()

  append("log.1", "two\n")
  expect shipment.ship_new_lines()
  expect posted() == ["one\n", "two\n"]
}

test "a file that was seen truncated is shipped from its beginning, though it gets the same lines" {
  var shipment = new_shipment()
  append("log", "ping\n")
  expect shipment.ship_new_lines()

  io.open_to_write("spool/acme/log").resize(each(0, 2))
  expect shipment.ship_new_lines()

  io.open_to_write("spool/acme/log").write_at(0, "ping\n")
  expect shipment.ship_new_lines()
  expect posted() == ["ping\n", "ping\n"]
  expect Http.sent[0].header("idempotency-key") != Http.sent[1].header("idempotency-key")
}

test "a rotated file that one listing misses is still finished before its successor" {
  var shipment = new_shipment()
  append("log", "one\n")
  expect shipment.ship_new_lines()

  append("log", "two\n")
  io.rename("spool/acme/log", "spool/acme/log.1")
  Fs.time += 1_000_000_000
  append("log", "three\n")
  Fs.list.answer_next(:ok(["log"]))
  expect shipment.ship_new_lines()
  expect posted() == ["one\n", "two\n", "three\n"]
}

test "a rotated log goes before its successor if they were last changed in the same clock tick" {
  append(each("log.1", "log-20270107"), "one\n")
  append("log", "two\n")
  tick = FileTime.from_seconds(1_800_000_000)
  for name in io.list_names("spool/acme") {
    file_details.set_times("spool/acme/{name}", tick, tick)
  }

  var shipment = new_shipment()
  expect shipment.ship_new_lines()
  expect posted() == ["one\n", "two\n"]
}

// Has the next listing find the folder as it is now.
fn list_now() {
  names = io.list_names("spool/acme")
  found = names.filter_map(name => file_details.metadata("spool/acme/{name}", follow: false))
  Fs.list.answer_next(:ok(names))
  for file in found { FileInfo.stat.answer_next(:ok(file)) }
}

test "a file that's renamed after it was listed is shipped at once, and in its turn" {
  append("log", "one\n")
  Fs.time += 1_000_000_000
  append("other", "two\n")
  list_now()
  io.rename("spool/acme/log", "spool/acme/log.1")
  if each(true, false) { append("log", "") }

  var shipment = new_shipment()
  expect shipment.ship_new_lines()
  expect posted() == ["one\n", "two\n"]
}

test "a file that's rewritten to the same size is shipped again" {
  var shipment = new_shipment()
  for contents in ["one\n", "two\n"] {
    append("log", "")
    Fs.time += 1_000_000_000
    io.open_to_write("spool/acme/log").write_at(0, contents)
    expect shipment.ship_new_lines()
  }

  expect posted() == ["one\n", "two\n"]
}

test "a line stops counting as unfinished when it ends, or its file is removed" {
  var shipment = new_shipment()
  for name in ["a", "b"] { append(name, "half") }
  expect shipment.ship_new_lines() and unfinished_lines() == 2
  append("a", "\n")
  expect shipment.ship_new_lines() and unfinished_lines() == 1
  io.remove("spool/acme/b")
  expect shipment.ship_new_lines() and unfinished_lines() == 0
}

test "a problem is logged again if it comes back" with Log = FakeLog.new() {
  var shipment = new_shipment()
  for outage in 1..=2 {
    for _ in 0..3 { expect not shipment.ship_new_lines() }
    expect Log.lines.size == outage
    io.make_folders("spool/acme")
    expect shipment.ship_new_lines()
    io.remove("spool/acme")
  }
}

test "a line that waits for room is only read again once its file or the room has changed" {
  var shipment = new_shipment(Quota { ..ample, max_set_aside_bytes: 8192 })
  append("log", "x".repeat(30) + "\n" + "y".repeat(5000) + "\nafter\n")
  _ = tasks.sleep(2s)  // Until then, it could change again without its time showing that.
  expect not shipment.ship_new_lines()
  reads = Disk.read_at_yielding.calls.size
  expect reads > 0 and not shipment.ship_new_lines() and Disk.read_at_yielding.calls.size == reads

  if each(true, false) {
    io.remove_tree("state/acme/set-aside")
  } else {
    io.open_to_write("spool/acme/log").resize(31)
    append("log", "after\n")
  }

  expect shipment.ship_new_lines() and posted() == ["after\n"]
}

type FileNumber = Int where 0 <= it <= 4
type FewFiles = Int where 1 <= it <= 4
type WriteRemoveOrRestart = write(FileNumber) | remove(FileNumber) | restart(max_files: FewFiles)

test "positions never grow past max_files, and a file only waits if there's no room" (
  steps: [WriteRemoveOrRestart; 12],
) {
  var max_files: FewFiles = 2, shipment = new_shipment(Quota { ..ample, max_files })
  var unsent = Map<Int, Text>(), shipped = Set<Int>()  // by each file's number
  io.make_folders("spool/acme")
  for number, step in steps {
    match step {
      :write(file) => {
        append("{file}", "{file} {number}\n")
        unsent.get_or_insert(file, "").add("{file} {number}\n")
      }
      :remove(file) => {
        io.remove("spool/acme/{file}")
        _ = unsent.swap_remove(file)
        _ = shipped.swap_remove(file)
      }
      :restart(limit) => {
        max_files = limit
        shipment = new_shipment(Quota { ..ample, max_files })
      }
    }

    kept_before = Fs.files.count((path, _) => path.contains("positions/"))
    sent_before = posted().size
    is_done = shipment.ship_new_lines()
    expect Fs.files.count((path, _) => path.contains("positions/")) <= max(kept_before, max_files)

    for file in 0..=4 {
      sent = posted()[sent_before..].filter(body => body.starts_with("{file} ")).join("")
      if sent.is_empty() { continue }
      expect unsent.swap_remove(file) == sent
      _ = shipped.add(file)
    }

    expect is_done == unsent.is_empty()
    expect unsent.all((file, _) => not shipped.has(file) and shipped.size >= max_files)
  }
}

test "a different file with a missing one's inode is shipped from its beginning" {
  var shipment = new_shipment()
  append("log", "one\n")
  FileInfo.id_of.answer_next(:ok(unix.FileIdentity { mount: 1, created: 100 }))
  expect shipment.ship_new_lines()
  io.rename("spool/acme/log", "away")
  expect shipment.ship_new_lines()

  (created, text) = each((200, "one\ntwo\n"), (100, "uno\ndos\n"))
  io.open_to_write("away").write_at(0, text)
  io.rename("away", "spool/acme/log")
  FileInfo.id_of.answer_next(:ok(unix.FileIdentity { mount: 1, created }))
  expect shipment.ship_new_lines() and posted() == ["one\n", text]
}

test "a removed file's room goes to the file that waited, and not to one that got its inode" {
  var shipment = new_shipment(Quota { ..ample, max_files: 1 })
  append("removed", "one\n")
  append("waiting", "two\n")
  FileInfo.id_of.answer_next(:ok(unix.FileIdentity { mount: 1, created: 100 }))
  expect not shipment.ship_new_lines()

  // This disk now gives it no creation time, so it's a different file.
  io.rename("spool/acme/removed", "spool/acme/new")
  io.open_to_write("spool/acme/new").resize(0)
  text = each("", "three\n")
  append("new", text)
  expect shipment.ship_new_lines() == text.is_empty() and posted() == ["one\n", "two\n"]
}

test "missing files give way, longest missing first, and only if that makes room" {
  var shipment = new_shipment()
  for name in ["a", "b", "c", "d"] { append(name, "{name}\n") }
  expect shipment.ship_new_lines()
  for name in ["b", "c", "a"] {
    io.rename("spool/acme/{name}", "./{name}")
    expect shipment.ship_new_lines()
    _ = tasks.sleep(1s)
  }

  append("e", "e\n")
  shipment = new_shipment(Quota { ..ample, max_files: 1 })
  expect not shipment.ship_new_lines() and io.list_names("state/acme/positions").size == 4
  shipment = new_shipment(Quota { ..ample, max_files: 3 })
  expect shipment.ship_new_lines()

  for name in ["a", "b", "c"] { io.rename("./{name}", "spool/acme/{name}") }
  shipment = new_shipment()
  expect shipment.ship_new_lines() and posted()[4..] == ["e\n", "b\n", "c\n"]
}

table Skipping | patterns: config.Patterns {
  nothing      | ["none"]
  compressed   | ["*.gz"]
  everything   | ["*"]
}

fn Skipping.covers(self, is_gz: Bool) -> Bool {
  self is :everything or (self is :compressed and is_gz)
}

// A file is written to or moved, time goes by, or the shipper restarts with other names to skip.
type WriteMoveOrSkip =
  | write(FileNumber)
  | rewrite(FileNumber)
  | move_out_or_back(FileNumber)
  | rename(FileNumber)
  | wait_13_hours
  | restart(Skipping)

data ModelFile {
  number: Int,
  text: Text,
  sent: Size = 0,  // It's begun, and has a position, if this isn't 0.
  away_for: Duration? = none,
  is_gz: Bool = false,
  was_begun_as_gz: Bool = false,
}

fn ModelFile.path(self) -> Path {
  name = "{@number}" + if @is_gz { ".gz" } else { "" }
  if @away_for is none { "spool/acme/{name}" } else { "away/{name}" }
}

// Returns what one look should send. The files are in the order they were last written.
fn model_look(edit files: List<ModelFile>, max_files: Int, skipping: Skipping) -> Text {
  for edit file in files {
    if file.away_for is some(time) and time > 24h { file.sent = 0 }
  }

  var sent = ""
  for at in 0..files.size {
    if files[at].away_for is not none { continue }
    if files[at].sent > 0 {
      if skipping.covers(files[at].is_gz) and skipping.covers(files[at].was_begun_as_gz) {
        continue
      }
    } else {
      if skipping.covers(files[at].is_gz) { continue }
      if files.count(file => file.sent > 0) == max_files {
        away = files.filter(file => file.sent > 0 and file.away_for is not none)
        giving_way = away.max_by(file => file.away_for else 0s) else continue
        for edit file in files {
          if file.number == giving_way.number { file.sent = 0 }
        }
      }

      files[at].was_begun_as_gz = files[at].is_gz
    }

    sent.add(files[at].text[files[at].sent..])
    files[at].sent = files[at].text.size
  }

  sent
}

test "a begun file is finished under any name, and only sent again if it's rewritten or was away" (
  steps: [WriteMoveOrSkip; 32],
  max_files: FewFiles,
) {
  var skipping = Skipping.compressed, files = List<ModelFile>()
  var shipment = new_shipment(Quota { ..ample, max_files }, skipping.patterns)
  io.make_folders("spool/acme")
  io.make_folders("away")
  for number, step in steps {
    var pause = 1m
    match step {
      :write(name) | :rewrite(name) => {
        at = files.find_where(file => file.number == name)
        var file = if at is some(found) {
          files.remove(found)
        } else {
          ModelFile { number: name, text: "" }
        }

        if step is :rewrite(_) and file.away_for is none {
          io.open_to_write(file.path()).resize(0)
          file.text = ""
          file.sent = 0
        }

        io.open_to_write(file.path()).add("{number}\n")
        file.text.add("{number}\n")
        files.push(file)
      }
      :move_out_or_back(name) | :rename(name) => {
        if edit files.first_where(file => file.number == name) is some(file) {
          from = file.path()
          if step is :rename(_) {
            file.is_gz = not file.is_gz
          } else {
            file.away_for = if file.away_for is none { 0s } else { none }
          }

          io.rename(from, file.path())
        }
      }
      :wait_13_hours => pause = 13h
      :restart(choice) => {
        skipping = choice
        shipment = new_shipment(Quota { ..ample, max_files }, skipping.patterns)
      }
    }

    sent_before = posted().size
    _ = shipment.ship_new_lines()
    expect posted()[sent_before..].join("") == model_look(edit files, max_files, skipping)
    expect io.list_names("state/acme/positions").size == files.count(file => file.sent > 0)

    _ = tasks.sleep(pause)
    for edit file in files { file.away_for = file.away_for.map(time => time + pause) }
  }
}

type WriteTruncateOrLook = line(FileNumber) | half_a_line(FileNumber) | truncate(FileNumber) | look

test "files are removed just when all their lines have gone, and none waits while there's room" (
  steps: [WriteTruncateOrLook; 16],
  max_files: FewFiles,
) {
  var shipment = new_shipment(Quota { ..ample, max_files })
  shipment.tenant.remove_shipped = RemovalRule { names: ["*"], after_seconds: 0 }
  Fs.time = 0
  var unsent = Map<Int, Text>()  // by the number of each file that's there
  io.make_folders("spool/acme")
  for number, step in steps {
    Fs.time += 1_000_000_000
    match step {
      :line(file) | :half_a_line(file) => {
        text = "{file}" + if step is :line(_) { "{number % 10}\n" } else { "" }
        append("{file}", text)
        unsent.get_or_insert(file, "").add(text)
        continue
      }
      :truncate(file) => {
        io.open_to_write("spool/acme/{file}").resize(0)
        unsent[file] = ""
      }
      :look => {}
    }

    sent_before = posted().size
    is_done = shipment.ship_new_lines()
    for body in posted()[sent_before..] {
      file = body[..1].to_int() else panic("a line begins with its file's number")
      unsent[file] = unsent[file].strip_prefix(body) else panic("it's what comes next")
    }

    unsent.retain((_, text) => not text.is_empty())
    expect io.list_names("spool/acme") == unsent.keys().sorted().map(file => "{file}")
    positions = io.list_names("state/acme/positions").size
    expect positions <= min(max_files, unsent.size)
    if positions < max_files { expect is_done }
    if is_done { expect unsent.all((_, text) => not text.contains("\n")) }
  }
}

test "a file that can't be removed once it's hidden is put back, and keeps its position" {
  var shipment = new_shipment()
  append("log", "one\n")
  _ = tasks.sleep(2s)  // A newer file would get another turn, and another try, in the same look.
  expect shipment.ship_new_lines()

  shipment.tenant.remove_shipped = RemovalRule { names: ["*"], after_seconds: 0 }
  FileControl.remove_in.answer_next(:failed(:denied))
  expect not shipment.ship_new_lines() and io.list_names("spool/acme") == ["log"]
  expect shipment.ship_new_lines() and io.list_names("spool/acme").is_empty()
  expect posted() == ["one\n"]
}

// Ships while a service takes a step every 2 ms. That's how long this disk takes to list a
// folder, so it stands for a large one. Shipping mustn't wait for the service to stop.
fn ship_during(edit shipment: Shipment, step: concurrent fn(Int) fails io.Error) -> Bool {
  _ = tasks.sleep(1s)  // This fills the buckets.
  tasks.cancel_when(
    () => shipment.ship_new_lines(),
    () => {
      for number in 0..500 {
        if tasks.sleep(2ms) is not :woke { return }
        tasks.uncanceled(forever, () => step(number)) catch e { panic("{e}") }
      }

      panic("the looks should have ended")
    },
  )
}

// These two don't wait for the disk, so the shipper can't run in the middle of a step.
fn write_at_once(name: Str, text: Str) {
  io.open_to_write("spool/acme/{name}", durable: false).add(text)
}

fn remove_at_once(name: Str) { io.remove("spool/acme/{name}", durable: false) }

fn job(number: Int) -> Text { "job-{number.zero_pad(3)}" }

test "after a restart, new lines go though the oldest file keeps being removed" {
  var shipment = new_shipment()
  for number in 0..20 { append(job(number), "old\n") }
  expect shipment.ship_new_lines()

  append("live", "new\n")
  shipment = new_shipment()
  expect ship_during(edit shipment, number => {
    write_at_once(job(number + 20), "")
    remove_at_once(job(number))
  })

  expect posted().has("new\n")
}

test "new lines go though new files keep getting the inodes of logs that were cleared out" {
  var shipment = new_shipment()
  for number in 0..20 { append(job(number), "old\n") }
  append("live", "")
  expect shipment.ship_new_lines()

  for number in 0..20 { remove_at_once(job(number)) }
  append("live", "new\n")
  expect ship_during(edit shipment, number => {
    // It only keeps its latest ten, so those inodes never run out.
    write_at_once(job(number + 20), "")
    remove_at_once(job(number + 10))
  })

  expect posted().has("new\n")
}

// What a service does to a job's file while the shipper is looking at the folder.
type ChangeDuringLook =
  | write(FileNumber)
  | remove(FileNumber)
  | rename(FileNumber)
  | hide_as_for_removal(FileNumber)

// A job's file goes back and forth between two names.
fn change_job_file(step: ChangeDuringLook) {
  :write(file) | :remove(file) | :rename(file) | :hide_as_for_removal(file) = step
  is_renamed = io.exists("spool/acme/{job(file)}.1")
  (name, other) = if is_renamed {
    ("{job(file)}.1", job(file))
  } else {
    (job(file), "{job(file)}.1")
  }

  match step {
    :write(_) => if not io.exists("spool/acme/{name}") { write_at_once(name, "job\n") }
    :remove(_) => remove_at_once(name)
    else => if io.exists("spool/acme/{name}") {
      new_name = if step is :rename(_) { other } else { ".shipper-removing-{job(file)}" }
      io.rename("spool/acme/{name}", "spool/acme/{new_name}", durable: false)
    }
  }
}

test "however other files keep coming and going, the looks end, and ship a log that stays" (
  routine: [[ChangeDuringLook; 3]; 2],
  has_restarted: Bool,
) {
  var shipment = new_shipment()
  for file in 0..=4 { append(job(file), "job\n") }
  expect shipment.ship_new_lines()
  if has_restarted { shipment = new_shipment() }

  append("live", "first\n")
  _ = ship_during(edit shipment, number => {
    for step in routine[number % 2] { change_job_file(step) }
    if number % 10 == 0 { write_at_once("live", "\n") }
  })

  expect posted().count(body => body.starts_with("first\n")) == 1
}

test "a renamed log stays ahead of its successor, though files ahead of both have been removed" {
  for name in ["a", "b", "c", "log.1", "log"] { append(name, "{name}\n") }
  list_now()
  for name in ["a", "c"] { io.remove("spool/acme/{name}") }
  io.rename("spool/acme/log.1", "spool/acme/log.2")
  if each(true, false) { io.rename("spool/acme/log", "spool/acme/log.1") }

  var shipment = new_shipment()
  expect shipment.ship_new_lines() and posted() == ["b\n", "log.1\n", "log\n"]
}

// Writes over a file and puts its time back, as `tar` and `cp -p` do.
fn restore(name: Str, text: Str) {
  file = io.open_to_write("spool/acme/{name}")
  file.resize(0)
  file.add(text)
  file_details.set_times("spool/acme/{name}", FileTime.from_seconds(0), FileTime.from_seconds(0))
}

test "a running shipper ships a file that has an earlier one's inode, size and time" {
  var shipment = new_shipment()
  io.make_folders("spool/acme")
  restore("1.log", "job 1 ok\n")
  _ = tasks.sleep(each(0s, 1m))
  expect shipment.ship_new_lines()

  earlier = io.stat("spool/acme/1.log")
  if each(true, false) { io.remove("spool/acme/1.log") }
  name = if io.exists("spool/acme/1.log") { "1.log" } else { each("1.log", "2.log") }
  restore(name, "job 2 ok\n")
  expect io.stat("spool/acme/{name}") == earlier
  _ = tasks.sleep(each(0s, 1m))
  expect shipment.ship_new_lines() and posted() == ["job 1 ok\n", "job 2 ok\n"]
}

type Contents = line | other_line | unfinished_line | too_long

// They all have one size, and the last never fits in a set-aside folder of 4,096 bytes.
fn Contents.text(self) -> Text {
  start = "x".repeat(999) + "\n"
  match self {
    :line => start.repeat(4) + "x".repeat(99) + "\n"
    :other_line => start.repeat(4) + "y".repeat(99) + "\n"
    :unfinished_line => start.repeat(4) + "z".repeat(100)
    :too_long => "x".repeat(4099) + "\n"
  }
}

// Every file has the same size and modification time, before and after each of these.
type ChangeThatKeepsTimes =
  | restore(FileNumber, Contents)
  | remove(FileNumber)
  | rename(from: FileNumber, to: FileNumber)
  | wait

fn shipment_of_long_lines() -> Shipment {
  var shipment = new_shipment(Quota { ..ample, max_set_aside_bytes: 4096 })
  shipment.tenant.limits.max_bytes = 4099
  shipment
}

test "a running shipper leaves nothing that a restarted one would find, whatever the files' times" (
  rounds: [[ChangeThatKeepsTimes; 2]; 8],
) {
  var shipment = shipment_of_long_lines()
  io.make_folders("spool/acme")
  for round in rounds {
    for step in round {
      match step {
        :restore(file, contents) => restore("{file}", contents.text())
        :remove(file) => io.remove("spool/acme/{file}")
        :rename(from, to) => if io.exists("spool/acme/{from}") {
          io.rename("spool/acme/{from}", "spool/acme/{to}")
        }
        :wait => _ = tasks.sleep(1m)
      }
    }

    running = (shipment.ship_new_lines(), Http.sent.size, unfinished_lines())
    var restarted = shipment_of_long_lines()
    expect (restarted.ship_new_lines(), Http.sent.size, unfinished_lines()) == running
  }
}

test "a file that was never begun takes no room, though it has a removed log's inode" {
  one_file = Quota { ..ample, max_files: 1 }
  var shipment = new_shipment(one_file, ["*.gz"])
  append("one.log", "one\n")
  expect shipment.ship_new_lines()

  inode = io.stat("spool/acme/one.log")?.inode
  io.remove("spool/acme/one.log")
  (name, text) = each((".lock", "12345\n"), (".lock", ""), ("error.log", ""), ("a.gz", "garbage\n"))
  append(name, text)
  expect io.stat("spool/acme/{name}")?.inode == inode
  _ = tasks.sleep(1m)
  if each(true, false) { expect shipment.ship_new_lines() }
  if each(true, false) { shipment = new_shipment(one_file, ["*.gz"]) }

  append("two.log", "two\n")
  expect shipment.ship_new_lines() and posted() == ["one\n", "two\n"]
}

// Each takes the place of any earlier file of its number, and so is likely to get its inode.
table Newcomer | prefix: Str | suffix: Str | has_line: Bool {
  log          | ""          | ""          | true
  hidden       | "."         | ""          | true
  skipped      | ""          | ".gz"       | true
  empty        | ""          | ""          | false
  half_a_line  | ""          | ""          | false
  too_long     | ""          | ""          | false
}

type Sequel = look | restart | failed_look | hide

data Occupant { name: Text, line: Text, is_begun: Bool = false, is_due: Bool }

test "a file waits for max_files if and only if that many begun files are there" (
  steps: [(FileNumber, Newcomer, Sequel); 8],
  has_two_places: Bool,
) {
  quota = Quota { max_set_aside_bytes: 4096, max_files: if has_two_places { 2 } else { 1 } }
  var shipment = new_shipment(quota, ["*.gz"]), files = Map<Int, Occupant>()
  for number, (drawn, newcomer, sequel) in steps {
    // Every other file is an ordinary log, so that there's always one that needs room.
    for (file, kind) in [(drawn, newcomer), ((drawn + number) % 5, Newcomer.log)] {
      if files.get(file) is some(gone) { io.remove("spool/acme/{gone.name}") }
      name = "{kind.prefix}{file}{kind.suffix}"
      line = "{number} {file} {kind.name[..3]}\n"
      append(name, match kind {
        :half_a_line => "half"
        :too_long => "x".repeat(4097)
        else => if kind.has_line { line } else { "" }
      })

      files[file] = Occupant { name, line, is_due: kind is :log }
    }

    if sequel is :restart { shipment = new_shipment(quota, ["*.gz"]) }
    if sequel is :hide {
      for _, edit file in files {
        if not file.is_begun or file.name.starts_with(".") { continue }
        io.rename("spool/acme/{file.name}", "spool/acme/.{file.name}")
        file.name = ".{file.name}"
      }
    }

    _ = tasks.sleep(3s)
    Http.by_url[address] = web.reply(if sequel is :failed_look { 503 } else { 204 })
    _ = shipment.ship_new_lines()
    for _, edit file in files { file.is_begun = posted().has(file.line) }

    begun = files.count((_, file) => file.is_begun)
    expect begun <= quota.max_files
    if sequel is not :failed_look and begun < quota.max_files {
      expect files.all((_, file) => file.is_begun == file.is_due)
    }
  }
}

test "a missing file's position doesn't give way for one that a file with its inode seems to hold" {
  var shipment = new_shipment(Quota { ..ample, max_files: 2 }, ["*.gz"])
  for name in ["away", "removed"] { append(name, "{name}\n") }
  expect shipment.ship_new_lines()

  io.rename("spool/acme/away", "away")
  append("new", "new\n")
  io.remove("spool/acme/removed")
  (name, text) = each((".lock", "12345\n"), ("error.log", ""), ("a.gz", "garbage\n"))
  append(name, text)
  expect shipment.ship_new_lines()

  io.remove("spool/acme/new")
  io.rename("away", "spool/acme/away")
  expect shipment.ship_new_lines() and posted() == ["away\n", "removed\n", "new\n"]
}

test "a wait for max_files is logged again if it ends and comes back" with Log = FakeLog.new() {
  var shipment = new_shipment(Quota { ..ample, max_files: 1 })
  append("0", "line\n")
  for wait in 1..=2 {
    expect shipment.ship_new_lines()
    append("{wait}", "line\n")
    for _ in 0..3 { expect not shipment.ship_new_lines() }
    expect Log.lines.size == wait
    io.remove("spool/acme/{wait - 1}")
  }
}
