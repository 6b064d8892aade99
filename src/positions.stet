// Decides which of one tenant's files have a saved position, so that there are never more of those
// than the tenant's limit. A position is named by its spool file's inode. While that file is
// missing, the name also says since when, which takes no more room and lasts through a restart.
import io
import tasks
import ./config { FileLimit }

const time_to_keep = 24h
const missing_mark = ".missing-since-"

data MissingFile { name: Text, since_ms: Int }

pub type Positions {
  folder: Path,
  pub readonly limit: FileLimit,
  held: Set<Text> = Set(),          // by files that are there
  missing: List<MissingFile> = [],  // After `update`, the longest missing is last.
}

pub data TooManyFiles {}

pub fn Positions.new(folder: Path, limit: FileLimit) -> Positions { Positions { folder, limit } }

pub fn position_name(stat: io.Stat) -> Text { "{stat.inode}" }

pub fn Positions.path_of(self, name: Str) -> Path { "{@folder}/{name}" }

fn Positions.path_while_missing(self, file: MissingFile) -> Path {
  @path_of("{file.name}{missing_mark}{file.since_ms}")
}

fn parse_missing(saved: Str) -> MissingFile? {
  (name, mark) = saved.cut_text(missing_mark)
  MissingFile { name, since_ms: try mark?.to_int() }
}

// Finds what's in the folder now, which the operator may have changed.
pub fn Positions.list(edit self) {
  io.make_folders(@folder)
  @held = Set()
  @missing = []
  for saved in io.list_names(@folder) {
    if saved.starts_with(".") {
      io.remove(@path_of(saved), durable: false)  // A crash left this of a save.
    } else if parse_missing(saved) is some(file) {
      @missing.push(file)
    } else {
      _ = @held.add(saved)
    }
  }
}

// Returns the positions whose files were there at the last look, and aren't among these.
pub fn Positions.absent_from(self, present: Set<Text>) -> Set<Text> { @held.difference(present) }

// Records which files have gone or come back, and forgets those that have been missing too long.
pub fn Positions.update(edit self, present: Set<Text>, now: Moment) {
  claim before Positions.forget(_, file) {
    not present.has(file.name) and now.ms() - file.since_ms > 24 * 60 * 60 * 1000
  }

  claim never uses io.remove except [Positions.forget]

  var has_renamed = false
  for file in replace(edit @missing, []) {
    _ = tasks.yield_now()
    if present.has(file.name) {
      io.rename(@path_while_missing(file), @path_of(file.name), durable: false)
      has_renamed = true
      _ = @held.add(file.name)
    } else if file.since_ms < now.ms() - time_to_keep.ms() {
      @forget(file, durable: false)
    } else {
      @missing.push(file)
    }
  }

  for name in @absent_from(present) {
    _ = tasks.yield_now()
    file = MissingFile { name, since_ms: now.ms() }
    io.rename(@path_of(name), @path_while_missing(file), durable: false)
    has_renamed = true
    _ = @held.swap_remove(name)
    @missing.push(file)
  }

  // If a power cut undid a file's return, its next absence would be timed from the earlier one.
  if has_renamed { io.sync(@folder) }
  @missing.sort_by(file => -file.since_ms)
}

fn Positions.forget(self, file: MissingFile, durable: Bool) {
  io.remove(@path_while_missing(file), durable)
}

// Forgets the position of a file that can't come back.
pub fn Positions.release(edit self, name: Str, durable: Bool) {
  io.remove(@path_of(name), durable)
  _ = @held.swap_remove(name)
}

pub fn Positions.has(self, name: Str) -> Bool { @held.has(name) }

// Missing files don't count here, since they give way.
pub fn Positions.room(self) -> Int { @limit - @held.size }

pub fn Positions.has_room_for(self, name: Str) -> Bool { @has(name) or @room() > 0 }

spec fn Positions.count(self) -> Int { @held.size + @missing.size }

// Takes the room for a position, before it's saved.
pub fn Positions.reserve(edit self, name: Str) {
  claim (fails TooManyFiles) == (not (old @held).has(name) and (old @held).size >= @limit)
  claim if succeeds { @held.has(name) }

  // A position is only added if the count is then within the limit.
  claim @held == old @held or @count() <= @limit
  claim @held.has_all(old @held)

  // No more files give way than have to.
  claim @missing.is_prefix_of(old @missing)
  claim if succeeds and @missing != old @missing {
    not (old @held).has(name) and @count() == @limit
  }

  if not @has_room_for(name) { fail TooManyFiles {} }
  if @held.has(name) { return }
  while @held.size + @missing.size >= @limit {
    @forget(@missing[@missing.size - 1], durable: true)
    _ = @missing.pop()
  }

  _ = @held.add(name)
}

// A tenant's positions, for a reader who mustn't rename those whose files have come back.
pub type SavedPositions { folder: Path, names_while_missing: Map<Text, Text> }

pub fn SavedPositions.find(folder: Path) -> SavedPositions {
  names = io.list_names(folder) catch io.Error { reason: :missing, .. } { [] }
  var names_while_missing = Map<Text, Text>()
  for saved in names {
    if parse_missing(saved) is some(file) { names_while_missing[file.name] = saved }
  }

  SavedPositions { folder, names_while_missing }
}

pub fn SavedPositions.path_of(self, name: Str) -> Path {
  // A running shipper may have renamed it since.
  if @names_while_missing.get(name) is some(saved) and io.exists("{@folder}/{saved}") {
    "{@folder}/{saved}"
  } else {
    "{@folder}/{name}"
  }
}
