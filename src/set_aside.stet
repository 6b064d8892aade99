// Copies the lines that can't be sent to one tenant's set-aside folder, and keeps count of that
// folder, so that it never grows past the tenant's limit.
import file_changes
import io
import tasks
import ./canceling { without_blocking }
import ./config { SetAsideLimit }

const block_size = 4096

// A line that's too large is copied this much at a time, since it may not fit in memory.
pub const copy_size = 256 << 10

// Setting a line aside leaves this much of the state's disk free, in case it's too small for all
// the tenants' limits. If it filled, no tenant could save a position, and so none could send a
// batch.
const reserved_bytes = 16 << 20

pub type SetAsideFolder {
  pub readonly path: Path,
  pub readonly limit: SetAsideLimit,
  used: Int? = none,  // what its files count as, once they've been listed
}

// A line that's being set aside, which may take several parts.
pub data LineCopy {
  path: Path,    // its own file in the folder
  start: Size,   // where it begins in the log
  copied: Size,  // how much of it the earlier parts had
}

pub data NoRoom {}

pub fn SetAsideFolder.new(path: Path, limit: SetAsideLimit) -> SetAsideFolder {
  SetAsideFolder { path, limit }
}

pub fn SetAsideFolder.forget_count(edit self) { @used = none }

// A file counts as the whole blocks that it takes on a disk.
fn counted_size(size: Int) -> Int {
  claim size <= result < size + 4096 and result % 4096 == 0

  size.round_up(block_size)
}

// Returns how much is left under the limit, which is negative if the folder is already over it.
pub fn SetAsideFolder.room(edit self) -> Int {
  claim if succeeds { @used is some(used) and result == @limit - used }
  claim if old @used is not none { @used == old @used }

  used = @used else count_files(@path)
  @used = used
  @limit - used
}

fn count_files(folder: Path) -> Int {
  io.make_folders(folder)
  without_blocking(() => {
    _ = file_changes.remove_temps(folder)  // What a crash left of a save would keep its room.
    io.list(folder).sum(entry => counted_size(entry.stat.size))
  })
}

// Returns how large one of its files may become, if it now has this size.
fn SetAsideFolder.largest_size(edit self, size: Int) -> Int {
  (@room() + counted_size(size)).floor_div(block_size) * block_size
}

// Takes the room for one of its files to go from `size` to `new_size`, before that's written.
fn SetAsideFolder.reserve(edit self, size: Int, new_size: Int) {
  spec growth = counted_size(new_size) - counted_size(size)
  claim succeeds == any SetAsideFolder.room(_) returned room { growth <= room }
  claim if succeeds and @used is some(used) {
    any SetAsideFolder.room(_) returned room { used == @limit - room + growth }
  }

  room_after = @room() + counted_size(size) - counted_size(new_size)
  if room_after < 0 { fail NoRoom {} }

  // A file that's to shrink may fail to, so the folder is listed again before that room is used.
  @used = if new_size < size { none } else { @limit - room_after }
}

// Takes the room for a line's next part. Returns how large the line's file is now, which may not be
// what was copied, since the operator may remove it and a crash may repeat a part.
pub fn SetAsideFolder.take_room(edit self, line: LineCopy, part: [u8], log: io.File) -> Int {
  size = io.stat(line.path)?.size else 0

  // The start of a line that can't be finished would only take room from the tenant's other files.
  if line.copied == 0 and not part.ends_with("\n") {
    if line.is_over(@largest_size(size), log) { fail NoRoom {} }
  }

  @reserve(size, line.copied + part.size)
  size
}

// Whether the line already has more than this many bytes in the log.
fn LineCopy.is_over(self, max_bytes: Int, log: io.File) -> Bool {
  var buffer = List.filled(copy_size, u8(0)), size = 0
  while size <= max_bytes {
    if not tasks.yield_now() { fail log.error(:canceled) }
    count = log.read_at(@start + size, edit buffer)
    if count == 0 { return false }
    if buffer[..count].find('\n') is some(newline) { return size + newline + 1 > max_bytes }
    size += count
  }

  true
}

// Writes and syncs a line's next part. `file_size` is what `take_room` returned for that part.
pub fn SetAsideFolder.write(self, line: LineCopy, part: [u8], file_size: Int, log: io.File) {
  io.make_folders(@path)
  if file_size < line.copied { line.copy_start_again(log) }
  line_file = io.open_to_write(line.path)
  if line_file.size() < line.copied { fail line_file.error(:changed) }
  line_file.resize(line.copied)
  check_disk_space(line_file, part.size)
  line_file.write_at(line.copied, part)
  line_file.sync()
}

// Restores what had been set aside of the line, which may have been removed to make room.
fn LineCopy.copy_start_again(self, log: io.File) {
  remains = io.open_to_write(@path)
  remains.resize(0)  // Only one copy has been given room.
  check_disk_space(remains, @copied)
  io.save_with(@path, add => log.read_with(@start, @copied, add))
}

fn check_disk_space(file: io.File, bytes: Size) {
  if Disk.free_space(file.handle) is :ok(free) and free - bytes < reserved_bytes {
    fail file.error(:full)
  }
}
