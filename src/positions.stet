// Decides which of one tenant's files have a saved position, so that there are never more of those
// than the tenant's limit. A position is named by its spool file's inode.
import io
import ./config { FileLimit }

pub type Positions { folder: Path, pub readonly limit: FileLimit, held: Set<Text> = Set() }

pub data TooManyFiles {}

pub fn Positions.new(folder: Path, limit: FileLimit) -> Positions { Positions { folder, limit } }

pub fn position_name(stat: io.Stat) -> Text { "{stat.inode}" }

pub fn Positions.path_of(self, name: Str) -> Path { "{@folder}/{name}" }

// Finds what's in the folder now, which the operator may have changed.
pub fn Positions.list(edit self) {
  io.make_folders(@folder)
  @held = Set.of(io.list_names(@folder))
}

// Returns the positions whose files aren't among those that are present.
pub fn Positions.absent_from(self, present: Set<Text>) -> Set<Text> { @held.difference(present) }

pub fn Positions.forget(edit self, absent: Set<Text>) {
  for name in absent {
    io.remove(@path_of(name), durable: false)
    _ = @held.swap_remove(name)
  }
}

pub fn Positions.has_room_for(self, name: Str) -> Bool { @held.has(name) or @held.size < @limit }

// Takes the room for a position, before it's saved.
pub fn Positions.reserve(edit self, name: Str) {
  claim succeeds == ((old @held).has(name) or (old @held).size < @limit)
  claim if succeeds { @held.has(name) }
  claim @held.size <= max((old @held).size, @limit)

  if not @has_room_for(name) { fail TooManyFiles {} }
  _ = @held.add(name)
}
