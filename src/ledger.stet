// What the shipper keeps track of for one tenant's folder, from one look to the next.
import ./listing { Entry }
import ./positions { Positions, position_name }
import ./problems { Problems }

// Why there's nothing more to do for a file until it changes.
pub type Outcome = shipped | unfinished_line | left_alone

data SettledFile { entry: Entry, outcome: Outcome }
data WaitingFile { entry: Entry, room: Int }

pub type Ledger {
  pub positions: Positions,
  pub problems: Problems,
  // How each file's last turn ended, by name, so that it's only opened again if it changes.
  settled: Map<Text, SettledFile> = Map(),
  // Each file whose next line didn't fit in the set-aside folder. Measuring a line can take long,
  // so that's only done again if the file changes or there's more room.
  waiting: Map<Text, WaitingFile> = Map(),
}

pub fn Ledger.new(take positions: Positions, take problems: Problems) -> Ledger {
  Ledger { positions, problems }
}

// Whether there's a position with this file's inode, which may not be its own.
pub fn Ledger.has_position(self, entry: Entry) -> Bool { @positions.has(position_name(entry.stat)) }

pub fn Ledger.position_path(self, entry: Entry) -> Path {
  @positions.path_of(position_name(entry.stat))
}

pub fn Ledger.needs_new_position(self, entry: Entry) -> Bool {
  entry.stat.size > 0 and not @has_position(entry)
}

pub fn Ledger.settle(edit self, entry: Entry, outcome: Outcome) {
  @settled[entry.name] = SettledFile { entry, outcome }
}

// Returns none unless the file was settled, and hasn't changed since.
pub fn Ledger.outcome_of(self, entry: Entry) -> Outcome? {
  file = try @settled.get(entry.name)
  if entry.is_unchanged_since(file.entry) { file.outcome } else { none }
}

pub fn Ledger.forget_outcome(edit self, name: Str) { _ = @settled.swap_remove(name) }

// A file with two names counts once.
pub fn Ledger.count_unfinished(self) -> Int {
  inodes = @settled.filter_map((_, file) => {
    if file.outcome is :unfinished_line { file.entry.stat.inode } else { none }
  })

  Set.of(inodes).size
}

pub fn Ledger.note_too_little_room(edit self, entry: Entry, room: Int) {
  @waiting[entry.name] = WaitingFile { entry, room }
}

// Returns the room that the file's next line didn't fit in, if the file hasn't changed since.
pub fn Ledger.too_little_room(self, entry: Entry) -> Int? {
  file = try @waiting.get(entry.name)
  if entry.is_unchanged_since(file.entry) { file.room } else { none }
}

pub fn Ledger.forget_too_little_room(edit self, name: Str) { _ = @waiting.swap_remove(name) }

// Brings it up to date with all that's in the folder now.
pub fn Ledger.update(edit self, entries: [Entry]) {
  unchanged =
    Set.of(entries.filter_map(entry => if @outcome_of(entry) is none { none } else { entry.name }))
  @settled.retain((name, _) => unchanged.has(name))
  present = position_names(entries)
  @waiting.retain((_, file) => present.has(position_name(file.entry.stat)))
  @positions.update(present, Clock.now())
}

// A link or a subfolder may have got a removed file's inode, and mustn't hold on to its position.
pub fn position_names(entries: [Entry]) -> Set<Text> {
  Set.of(entries.filter_map(entry => if entry.is_file() {
    position_name(entry.stat)
  } else {
    none
  }))
}
