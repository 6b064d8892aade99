// Keeps count of one tenant's set-aside folder, so that it never grows past the tenant's limit.
import file_changes
import io
import ./canceling { without_blocking }
import ./config { SetAsideLimit }

const block_size = 4096

pub type SetAsideFolder {
  pub readonly path: Path,
  pub readonly limit: SetAsideLimit,
  used: Int? = none,  // what its files count as, once they've been listed
}

pub data NoRoom {}

pub fn SetAsideFolder.new(path: Path, limit: SetAsideLimit) -> SetAsideFolder {
  SetAsideFolder { path, limit }
}

pub fn SetAsideFolder.forget_count(edit self) { @used = none }

// A file counts as the whole blocks that it takes on a disk.
fn counted_size(size: Int) -> Int {
  claim size <= result < size + 4096 and result % 4096 == 0

  size.round_up(block_size)
}

// Returns how much is left under the limit, which is negative if the folder is already over it.
pub fn SetAsideFolder.room(edit self) -> Int {
  claim if succeeds { @used is some(used) and result == @limit - used }
  claim if old @used is not none { @used == old @used }

  used = @used else count_files(@path)
  @used = used
  @limit - used
}

fn count_files(folder: Path) -> Int {
  io.make_folders(folder)
  without_blocking(() => {
    _ = file_changes.remove_temps(folder)  // What a crash left of a save would keep its room.
    io.list(folder).sum(entry => counted_size(entry.stat.size))
  })
}

// Returns how large one of its files may become, if it now has this size.
pub fn SetAsideFolder.largest_size(edit self, size: Int) -> Int {
  (@room() + counted_size(size)).floor_div(block_size) * block_size
}

// Takes the room for one of its files to go from `size` to `new_size`, before that's written.
pub fn SetAsideFolder.reserve(edit self, size: Int, new_size: Int) {
  spec growth = counted_size(new_size) - counted_size(size)
  claim succeeds == any SetAsideFolder.room(_) returned room { growth <= room }
  claim if succeeds and @used is some(used) {
    any SetAsideFolder.room(_) returned room { used == @limit - room + growth }
  }

  room_after = @room() + counted_size(size) - counted_size(new_size)
  if room_after < 0 { fail NoRoom {} }

  // A file that's to shrink may fail to, so the folder is listed again before that room is used.
  @used = if new_size < size { none } else { @limit - room_after }
}
