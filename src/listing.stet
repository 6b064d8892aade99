// Finds the files in a tenant's folder, where others keep making, renaming and removing them.
import file_details
import io
import system { FileTime }
import ./canceling { without_blocking }
import ./skipping

// A disk's clock may stand still for this long.
const longest_tick = 2s

pub data Entry {
  name: Text,
  stat: io.Stat,
  // When the file last changed in any way, which `tar` and `cp -p` can't put back. This is none if
  // that was so recent that another change could get the same time.
  changed: FileTime?,
}

pub fn Entry.is_file(self) -> Bool { @stat.kind is :file }

// Whether what was found in a file when it was listed earlier is sure to be there still.
pub fn Entry.is_unchanged_since(self, earlier: Entry) -> Bool {
  @changed is not none and self == earlier
}

pub fn list(folder: io.Folder) -> List<Entry> {
  recent = FileTime.of(Clock.now() - longest_tick)
  folder.list_names().filter_map(name => {
    found = try file_details.metadata_in(folder, name)
    is_recent = recent < found.changed < FileTime.of(Clock.now() + longest_tick)
    stat = io.Stat {
      kind: found.kind,
      size: found.size,
      modified: found.modified,
      device: found.device,
      inode: found.inode,
    }

    Entry { name, stat, changed: if is_recent { none } else { found.changed } }
  })
}

// Returns none if the name no longer leads to the file that was listed.
pub fn open_listed(folder: io.Folder, entry: Entry) -> io.File? {
  file = without_blocking(() => folder.open(entry.name)) catch io.Error { reason: :missing, .. } {
    return none
  }

  if file.stat().is_same_file(entry.stat) { file } else { none }
}

// Seeks the files that had left their names by their turns. That takes another listing, and files
// may go faster than a large folder can be listed, so it only spends a fifth of the time on those.
pub type Renames {
  sought: List<Entry> = [],
  by_inode: Map<Int, Entry> = Map(),  // the latest listing
  next_listing: MonotonicTime,
}

pub fn Renames.new() -> Renames { Renames { next_listing: Clock.monotonic() } }

pub fn Renames.seek(edit self, take entry: Entry) { @sought.push(entry) }

// Returns those that have been found, under their new names. One that has changed too is given up,
// since it can't be told from a new file that has got its inode.
pub fn Renames.take_found(edit self, folder: io.Folder) -> List<Entry> {
  if @sought.is_empty() { return [] }
  start = Clock.monotonic()
  may_list = start >= @next_listing
  if may_list {
    entries = without_blocking(() => list(folder))
      .filter(entry => entry.is_file() and not skipping.is_hidden(entry.name))
    @by_inode = Map.of(entries, entry => (entry.stat.inode, entry))
    @next_listing = start + (Clock.monotonic() - start) * 5
  }

  var found = List<Entry>()
  for entry in replace(edit @sought, []) {
    latest = @by_inode.get(entry.stat.inode) else continue
    if latest.stat != entry.stat { continue }
    if may_list or latest.name != entry.name { found.push(latest) } else { @sought.push(entry) }
  }

  found
}
