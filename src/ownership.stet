// Decides which of a tenant's files owns each position. A position is named by an inode, and a new
// file may get a removed one's. It then seems to hold room under `max_files`, though it was never
// begun.
import io
import ./canceling { without_blocking }
import ./config { Tenant }
import ./ledger { Ledger, position_names }
import ./listing { Entry, open_listed }
import ./positions { position_name }
import ./removal
import ./skipping

// Lists the folder, and records which positions' files have gone or come back.
pub fn list_and_update(folder: io.Folder, tenant: Tenant, edit ledger: Ledger) -> List<Entry> {
  var entries = without_blocking(() => listing.list(folder))
  ledger.positions.list()
  absent = ledger.positions.absent_from(position_names(entries))
  if not absent.is_empty() {
    entries.append(find_overlooked(folder, absent, ledger))
    removal.make_durable(folder, tenant, edit ledger.problems)
  }

  ledger.update(entries)
  entries
}

// A listing can miss a file that's being renamed. Going on without it would ship its successor
// first, and might give its position away. A new file that only has its inode can wait.
fn find_overlooked(folder: io.Folder, absent: Set<Text>, ledger: Ledger) -> List<Entry> {
  without_blocking(() => listing.list(folder)).filter(entry => {
    entry.is_file()
      and absent.has(position_name(entry.stat))
      and open_and_judge(folder, entry, ledger) is not :safe_to_release
  })
}

// Checks positions ahead of their files' turns, so that one that only seems to be held doesn't make
// an earlier file wait, or a missing file's position give way.
pub fn check_before_turns(
  folder: io.Folder,
  changed: [Entry],
  tenant: Tenant,
  edit ledger: Ledger,
) {
  new_files = changed.count(entry => not ledger.has_position(entry))
  if new_files == 0 { return }
  is_short = new_files > ledger.positions.room()
  for entry in changed {
    // A log with lines will use that position anyway, and opening them all would slow a restart.
    if not is_short and entry.stat.size > 0 and skipping.kind_of(entry.name, tenant) is :ordinary {
      continue
    }

    _ = release_unless_own(folder, entry, tenant, edit ledger)
  }
}

// Frees the position with this file's inode, unless it's the file's own. Returns false if there was
// none, or if that can't be told now. Trouble with reading is only a failure if the file is
// `opened` for its turn, since one that's left alone mustn't be reported.
pub fn release_unless_own(
  folder: io.Folder,
  entry: Entry,
  tenant: Tenant,
  edit ledger: Ledger,
  opened: read io.File? = none,
) -> Bool {
  if not ledger.has_position(entry) { return false }
  verdict = if opened is some(file) {
    judge_and_sync(file, ledger.position_path(entry))
  } else {
    open_and_judge(folder, entry, ledger)
  }

  if verdict is :safe_to_release {
    removal.make_durable(folder, tenant, edit ledger.problems)

    // The next save syncs that.
    ledger.positions.release(position_name(entry.stat), durable: false)
  }

  verdict is not :unknown
}

// What's to become of the position that has a file's inode.
type Verdict = own | safe_to_release | unknown

fn open_and_judge(folder: io.Folder, entry: Entry, ledger: Ledger) -> Verdict {
  file = (open_listed(folder, entry) catch io.Error(_) { none }) else return :unknown
  judge_and_sync(file, ledger.position_path(entry)) catch _ { :unknown }
}

fn judge_and_sync(file: io.File, saved_at: Path) -> Verdict {
  match positions.owner_of(file, saved_at) {
    :this_file => :own
    :not_this_file => :safe_to_release
    :rewritten_or_another => {
      // A power cut mustn't bring back the lines once their position has gone.
      positions.sync_log(file)
      :safe_to_release
    }
  }
}
