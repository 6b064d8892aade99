// Finds the files in a tenant's folder, where others keep making, renaming and removing them.
import cores
import io
import ./limiter { Stopped }

// Lets other tenants carry on while a call waits, as an open does if the file's owner has a lease.
pub fn without_blocking<T: Owned>(call: concurrent fn() -> T fails io.Error) -> T {
  cores.without_blocking(call) catch cores.Interrupted(_) { fail Stopped {} }
}

pub fn is_spool_file(entry: io.Entry) -> Bool {
  entry.stat.kind is :file and not entry.name.starts_with(".")
}

// Returns none if the name no longer leads to the file that was listed.
pub fn open_listed(folder: io.Folder, entry: io.Entry) -> io.File? {
  file = without_blocking(() => folder.open(entry.name)) catch io.Error { reason: :missing, .. } {
    return none
  }

  if file.stat().is_same_file(entry.stat) { file } else { none }
}

// Seeks the files that had left their names by their turns. That takes another listing, and files
// may go faster than a large folder can be listed, so it only spends a fifth of the time on those.
pub type Renames {
  sought: List<io.Entry> = [],
  by_inode: Map<Int, io.Entry> = Map(),  // the latest listing
  next_listing: MonotonicTime,
}

pub fn Renames.new() -> Renames { Renames { next_listing: Clock.monotonic() } }

pub fn Renames.seek(edit self, take entry: io.Entry) { @sought.push(entry) }

// Returns those that have been found, under their new names. One that has changed too is given up,
// since it can't be told from a new file that has got its inode.
pub fn Renames.take_found(edit self, folder: io.Folder) -> List<io.Entry> {
  if @sought.is_empty() { return [] }
  start = Clock.monotonic()
  may_list = start >= @next_listing
  if may_list {
    entries = without_blocking(() => folder.list()).filter(is_spool_file)
    @by_inode = Map.of(entries, entry => (entry.stat.inode, entry))
    @next_listing = start + (Clock.monotonic() - start) * 5
  }

  var found = List<io.Entry>()
  for entry in replace(edit @sought, []) {
    latest = @by_inode.get(entry.stat.inode) else continue
    if latest.stat != entry.stat { continue }
    if may_list or latest.name != entry.name { found.push(latest) } else { @sought.push(entry) }
  }

  found
}
