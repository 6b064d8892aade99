// What's saved of how far each spool file has been shipped, and one tenant's folder of those
// positions. A file is known by its inode and not its name, so it's followed when log rotation
// renames it.
import codec
import io
import json { Json }
import sha256
import tasks
import uuid { Uuid }
import ./config { FileLimit }

// How many bytes before the offset have to be unchanged for a file to count as the same one.
pub const tail_size = 1024

pub data Position {
  // Stands for this file's contents, and is replaced if they are, or if its lines need new keys.
  stream: Uuid,
  // Tells this file from a later one with its inode. It's none if the disk keeps no such times.
  created: Creation?,
  // Everything before this has been dealt with.
  offset: Size,
  tail_hash: Text,
  // The size of the batch at `offset` that the collector may already have.
  unconfirmed: Size? = none,
  // How much of the line at `offset` has been set aside, if `offset` is inside one that's too
  // large.
  long_line_bytes: Size = 0,
  // The line at `offset`, if the collector has refused it for good. This is saved before the line
  // is set aside, so that it can't be sent as well after a crash.
  refused: RefusedLine? = none,
  // What the file began with, if that's on its way. There's no tail yet to know the file by.
  head: Head? = none,
  // The file's name when its first bytes were about to go.
  begun_as: Text? = none,
}

pub type Creation =
  | at(Int)
  // The disk keeps no creation times, and the file is being removed. This matches no file, so if a
  // kill leaves the position behind, it can't pass for a new file's.
  | being_removed

// On disk, both are a number.
pub Creation is StandIn {
  fn stand_in(self) -> Int {
    match self {
      :at(time) => time
      :being_removed => Int.min_value()
    }
  }

  fn from_stand_in(take number: Int) -> Creation? {
    if number == Int.min_value() { :being_removed } else { :at(number) }
  }
}

pub type HeadSize = Int where 0 <= it <= tail_size
pub data Head { size: HeadSize, hash: Text }

pub data RefusedLine { hash: Text, status: u16 }

pub Position is Json { is_saved = true }

pub fn hash(bytes: [u8]) -> Text { codec.hex(sha256.sha256(bytes)) }

pub fn new_stream() -> Uuid { uuid.v4(Random.bytes(16)) }

pub fn new_position(created: Creation?) -> Position {
  Position { stream: new_stream(), created, offset: 0, tail_hash: hash([]) }
}

// A damaged position is a failure, since starting again would ship the whole file a second time.
fn load(path: Path) -> Position? {
  contents = io.read(path) catch io.Error { reason: :missing, .. } { return none }
  position = json.decode_saved<Position>(contents) catch _ { fail io.error(path, :invalid) }
  if position.long_line_bytes > position.offset { fail io.error(path, :invalid) }
  position
}

pub fn Position.save(self, file: io.File, path: Path) {
  // If a power cut took back lines that the position covers, the file would look rewritten, and all
  // of it would be shipped again.
  sync_log(file)
  io.save(path, json.encode(self))
}

// A disk that can't be written has nothing to sync.
pub fn sync_log(file: io.File) {
  file.sync() catch io.Error { reason: :unsupported | :read_only, .. } {}
}

// The name that this position's file was begun under, if that's known.
pub fn saved_name(saved_at: Path) -> Text? {
  position = load(saved_at) catch io.Error { reason: :invalid, .. } { return none }
  position?.begun_as
}

// A position is found by its inode, which a new file may have got from a removed one. So each of
// the next three readers compares two things: the creation time, and the bytes that the file is
// known by. They agree that a position with another creation time isn't this file's. They differ if
// only the bytes have changed, because of what their callers go on to do:
// - `starting_position` keeps it, since a cursor compares the bytes at each read, and starts again.
// - `owner_of` leaves a rewritten file its room, if there's a creation time to know it by.
// - `saved_progress` counts nothing as shipped, since the file may be removed on its word.

// Returns the position for a cursor to start from, which is the beginning if the file has none.
pub fn starting_position(file: io.File, saved_at: Path) -> Position {
  created = creation_time(file)
  var position = if load(saved_at) is some(saved) and saved.created == created {
    saved
  } else {
    new_position(created)
  }

  // A read only finds that the file was rewritten if there's a tail.
  if position.head is not none and not position.carries_on_in(file) { position.begun_as = none }
  position
}

pub type Owner =
  | this_file
  | not_this_file
  // The bytes differ, and the disk keeps no creation times to tell which it is.
  | rewritten_or_another

// Returns whose the position at this path is.
pub fn owner_of(file: io.File, saved_at: Path) -> Owner {
  claim never uses files except [files.read]

  position = load(saved_at) else return :not_this_file
  if position.created != creation_time(file) { return :not_this_file }
  if position.created is not none or position.carries_on_in(file) { return :this_file }
  :rewritten_or_another
}

// How far a file had been shipped when it had this `stat`.
pub data Progress {
  stat: io.Stat,
  offset: Size = 0,
  is_inside_line: Bool = false,
  begun_as: Text? = none,
}

pub fn Progress.is_shipped(self) -> Bool { @offset == @stat.size and not @is_inside_line }

// Returns the place that a cursor would read on from, and changes nothing.
pub fn saved_progress(file: io.File, saved_at: Path) -> Progress {
  // Bytes only count as done if the position that's saved for this very file covers them, and the
  // ones just before its place are still there.
  claim if succeeds and result.offset > 0 {
    result.offset <= result.stat.size and any load(path) returned found {
      path == saved_at
        and found is some(position)
        and result.offset == position.offset
        and result.is_inside_line == (position.long_line_bytes > 0)
        and (any creation_time(_) returned created { created == position.created })
        and any io.File.read_exact(_, at, size) returned read {
          at == max(position.offset - 1024, 0)
            and at + size == position.offset
            and read is some(tail)
            and hash(tail) == position.tail_hash
        }
    }
  }

  claim if succeeds { io.File.stat(file) returned result.stat }

  // The position comes first, or a running shipper could take it past the size that was found.
  saved = load(saved_at)
  stat = file.stat()
  position = saved else return Progress { stat }
  if position.created == creation_time(file)
      and position.offset <= stat.size
      and position.carries_on_in(file) {
    is_inside_line = position.long_line_bytes > 0
    Progress { stat, offset: position.offset, is_inside_line, begun_as: position.begun_as }
  } else {
    Progress { stat }
  }
}

fn creation_time(file: io.File) -> Creation? {
  match FileInfo.id_of(file.handle) {
    :ok(identity) => :at(try identity.created)
    :unsupported => none
    :failed(reason) => fail file.error(reason)
  }
}

// Whether some of the file has gone or is on its way, and the bytes that it's known by are the
// same.
fn Position.carries_on_in(self, file: io.File) -> Bool {
  if @offset > 0 {
    before = min(@offset, tail_size)
    return file.read_exact(@offset - before, before) is some(tail) and hash(tail) == @tail_hash
  }

  // Earlier versions saved no head.
  head = @head else return @unconfirmed is not none or @refused is not none
  file.read_exact(0, head.size) is some(bytes) and hash(bytes) == head.hash
}

pub fn lacks_creation_time(saved_at: Path) -> Bool {
  load(saved_at) is some(saved) and saved.created is none
}

pub fn mark_for_removal(saved_at: Path) { replace_creation(saved_at, none, :being_removed) }
pub fn unmark_for_removal(saved_at: Path) { replace_creation(saved_at, :being_removed, none) }

fn replace_creation(saved_at: Path, from: Creation?, to: Creation?) {
  if load(saved_at) is some(saved) and saved.created == from {
    io.save(saved_at, json.encode(Position { ..saved, created: to }))
  }
}

const time_to_keep = 24h
const missing_mark = ".missing-since-"

data MissingFile { name: Text, since_ms: Int }

// Decides which of one tenant's files have a saved position, so that there are never more of those
// than the tenant's limit. A position is named by its spool file's inode. While that file is
// missing, the name also says since when, which takes no more room and lasts through a restart.
pub type Positions {
  folder: Path,
  pub readonly limit: FileLimit,
  held: Set<Text> = Set(),          // by files that are there
  missing: List<MissingFile> = [],  // After `update`, the longest missing is last.
}

pub data TooManyFiles {}

pub fn Positions.new(folder: Path, limit: FileLimit) -> Positions { Positions { folder, limit } }

pub fn position_name(stat: io.Stat) -> Text { "{stat.inode}" }

pub fn Positions.path_of(self, name: Str) -> Path { "{@folder}/{name}" }

fn Positions.path_while_missing(self, file: MissingFile) -> Path {
  @path_of("{file.name}{missing_mark}{file.since_ms}")
}

fn parse_missing(saved: Str) -> MissingFile? {
  (name, mark) = saved.cut_text(missing_mark)
  MissingFile { name, since_ms: try mark?.to_int() }
}

// Finds what's in the folder now, which the operator may have changed.
pub fn Positions.list(edit self) {
  io.make_folders(@folder)
  @held = Set()
  @missing = []
  for saved in io.list_names(@folder) {
    if saved.starts_with(".") {
      io.remove(@path_of(saved), durable: false)  // A crash left this of a save.
    } else if parse_missing(saved) is some(file) {
      @missing.push(file)
    } else {
      _ = @held.add(saved)
    }
  }
}

// Returns the positions whose files were there at the last look, and aren't among these.
pub fn Positions.absent_from(self, present: Set<Text>) -> Set<Text> { @held.difference(present) }

// Records which files have gone or come back, and forgets those that have been missing too long.
pub fn Positions.update(edit self, present: Set<Text>, now: Moment) {
  claim before Positions.forget(_, file) {
    not present.has(file.name) and now.ms() - file.since_ms > 24 * 60 * 60 * 1000
  }

  claim never uses io.remove except [Positions.forget]

  var has_renamed = false
  for file in replace(edit @missing, []) {
    _ = tasks.yield_now()
    if present.has(file.name) {
      io.rename(@path_while_missing(file), @path_of(file.name), durable: false)
      has_renamed = true
      _ = @held.add(file.name)
    } else if file.since_ms < now.ms() - time_to_keep.ms() {
      @forget(file, durable: false)
    } else {
      @missing.push(file)
    }
  }

  for name in @absent_from(present) {
    _ = tasks.yield_now()
    file = MissingFile { name, since_ms: now.ms() }
    io.rename(@path_of(name), @path_while_missing(file), durable: false)
    has_renamed = true
    _ = @held.swap_remove(name)
    @missing.push(file)
  }

  // If a power cut undid a file's return, its next absence would be timed from the earlier one.
  if has_renamed { io.sync(@folder) }
  @missing.sort_by(file => -file.since_ms)
}

fn Positions.forget(self, file: MissingFile, durable: Bool) {
  io.remove(@path_while_missing(file), durable)
}

// Forgets the position of a file that can't come back.
pub fn Positions.release(edit self, name: Str, durable: Bool) {
  io.remove(@path_of(name), durable)
  _ = @held.swap_remove(name)
}

pub fn Positions.has(self, name: Str) -> Bool { @held.has(name) }

// Missing files don't count here, since they give way.
pub fn Positions.room(self) -> Int { @limit - @held.size }

pub fn Positions.has_room_for(self, name: Str) -> Bool { @has(name) or @room() > 0 }

spec fn Positions.count(self) -> Int { @held.size + @missing.size }

// Takes the room for a position, before it's saved.
pub fn Positions.reserve(edit self, name: Str) {
  claim (fails TooManyFiles) == (not (old @held).has(name) and (old @held).size >= @limit)
  claim if succeeds { @held.has(name) }

  // A position is only added if the count is then within the limit.
  claim @held == old @held or @count() <= @limit
  claim @held.has_all(old @held)

  // No more files give way than have to.
  claim @missing.is_prefix_of(old @missing)
  claim if succeeds and @missing != old @missing {
    not (old @held).has(name) and @count() == @limit
  }

  if not @has_room_for(name) { fail TooManyFiles {} }
  if @held.has(name) { return }
  while @held.size + @missing.size >= @limit {
    @forget(@missing[@missing.size - 1], durable: true)
    _ = @missing.pop()
  }

  _ = @held.add(name)
}

// A tenant's positions, for a reader who mustn't rename those whose files have come back.
pub type SavedPositions { folder: Path, names_while_missing: Map<Text, Text> }

pub fn SavedPositions.find(folder: Path) -> SavedPositions {
  names = io.list_names(folder) catch io.Error { reason: :missing, .. } { [] }
  var names_while_missing = Map<Text, Text>()
  for saved in names {
    if parse_missing(saved) is some(file) { names_while_missing[file.name] = saved }
  }

  SavedPositions { folder, names_while_missing }
}

pub fn SavedPositions.path_of(self, name: Str) -> Path {
  // A running shipper may have renamed it since.
  if @names_while_missing.get(name) is some(saved) and io.exists("{@folder}/{saved}") {
    "{@folder}/{saved}"
  } else {
    "{@folder}/{name}"
  }
}
