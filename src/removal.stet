// Removes the spool files that have been shipped, if their tenant's rule says to. A system can only
// remove a name, and rotation may give that to another file at any moment. So a file is first moved
// to a hidden name, and what's found there is checked again, and then removed or put back.
import file_details
import io
import system
import tasks
import ./canceling { without_blocking }
import ./config { RemovalRule, Tenant }
import ./ledger { Ledger }
import ./listing { Entry }
import ./positions {
  Positions, Progress, lacks_creation_time, mark_for_removal, position_name, saved_progress,
  unmark_for_removal,
}
import ./problems { Problems }
import ./skipping

const hidden_prefix = ".shipper-removing-"
const max_name_bytes = 255

data Removable { stat: io.Stat, has_other_name: Bool }

fn hidden_name(name: Str) -> Text { fitted(hidden_prefix, name, "") }

// Returns the name that a file had, if it's hidden for its removal.
pub fn name_before_hiding(hidden: Str) -> Str? {
  name = try hidden.strip_prefix(hidden_prefix)
  if name.is_empty() or name.starts_with(".") { none } else { name }
}

// A file that's hidden for its removal may yet be put back, with lines to ship.
pub fn own_name(entry: Entry) -> Str { name_before_hiding(entry.name) else entry.name }

// Cuts off the end of `name` if the whole would be too long for a file's name.
fn fitted(prefix: Str, name: Str, suffix: Str) -> Text {
  room = max_name_bytes - prefix.size - suffix.size
  kept = system.decode_file_name(system.raw_name_bytes(name).first_items(room))
  "{prefix}{kept}{suffix}"
}

// Returns true if it removed the file. A failure is noted in the ledger.
pub fn remove_if_due(spool: Path, entry: Entry, tenant: Tenant, edit ledger: Ledger) -> Bool {
  rule = tenant.remove_shipped else return false
  if not entry.is_file() or skipping.kind_of(entry.name, tenant) is not :ordinary { return false }
  if not may_be_shipped(entry, ledger)
      or not rule.covers(entry.name, entry.stat.modified, Clock.now()) {
    return false
  }

  remove(spool, entry.name, rule, tenant, edit ledger) catch io.Error(error) {
    ledger.problems.note_failed_removal(entry.name, error)
    false
  }
}

// Rules out the files that are known not to be shipped, without opening them.
fn may_be_shipped(entry: Entry, ledger: Ledger) -> Bool {
  if ledger.outcome_of(entry) is some(outcome) { return outcome is :shipped }
  not ledger.needs_new_position(entry)
}

fn remove(spool: Path, name: Str, rule: RemovalRule, tenant: Tenant, edit ledger: Ledger) -> Bool {
  folder = open_to_edit(spool, tenant)
  if without_blocking(() => check(folder, name, name, rule, ledger.positions)) is none {
    return false
  }

  // A signal mustn't leave the file hidden, or its position behind.
  tasks.uncanceled(forever, () => {
    without_blocking(() => hide(folder, name))
      and finish_and_release(folder, name, tenant, edit ledger)
  })
}

// Deals with the files that a crash or a failure left hidden. Returns true if that changed the
// folder.
pub fn resume(spool: Path, entries: [Entry], tenant: Tenant, edit ledger: Ledger) -> Bool {
  var has_changed = false
  for entry in entries {
    name = name_before_hiding(entry.name) else continue
    tasks.uncanceled(forever, () => {
      _ = finish_and_release(open_to_edit(spool, tenant), name, tenant, edit ledger)
    }) catch io.Error(error) {
      if not tenant.matches_skip_names(name) { ledger.problems.note_failed_removal(name, error) }
      continue
    }

    has_changed = true
  }

  has_changed
}

// Removes a hidden file and gives up its position. Returns false if the file was put back.
fn finish_and_release(folder: io.Folder, name: Str, tenant: Tenant, edit ledger: Ledger) -> Bool {
  // A position is only given up once its file's last name is gone, and the folder has been synced.
  claim before Positions.release(_, released, _) {
    io.Folder.sync returned _ and any finish(_, _, _, _) returned removed {
      removed is some(file) and released == position_name(file.stat) and not file.has_other_name
    }
  }

  file = without_blocking(() => finish(folder, name, tenant, ledger.positions)) else return false
  Log.line("{tenant.name}: removed {name}, which was shipped")
  ledger.forget_outcome(name)

  // Without its position, a file would be shipped again under its other name, or if a power cut
  // brought it back.
  without_blocking(() => folder.sync())
  position = position_name(file.stat)
  if ledger.positions.has(position) and not file.has_other_name {
    ledger.positions.release(position, durable: true)
  }

  true
}

// A removal that a kill cut short has to last, before its file's position can give way.
pub fn make_durable(folder: io.Folder, tenant: Tenant, edit problems: Problems) {
  if tenant.remove_shipped is none { return }
  without_blocking(() => folder.sync()) catch io.Error(error) { problems.note_error(error) }
}

fn open_to_edit(spool: Path, tenant: Tenant) -> io.Folder {
  without_blocking(() => io.Folder.open_to_edit(spool).subfolder(tenant.name))
}

// Whether the file that has this progress may be removed now. It's at `name`, or hidden from there.
pub fn is_removable(
  folder: io.Folder,
  at: Str,
  name: Str,
  progress: Progress,
  rule: RemovalRule,
) -> Bool {
  progress.is_shipped()
    and rule.covers(name, progress.stat.modified, Clock.now())
    and folder.is_open_for_writing(at) != true
    // This comes last, since a writer may have added a line and closed the file meanwhile.
    and folder.stat(at) == progress.stat
}

// Returns none unless what's there now is a file that may be removed.
fn check(
  folder: io.Folder,
  at: Str,
  name: Str,
  rule: RemovalRule,
  positions: Positions,
) -> Removable? {
  // The saved progress of what's there covers all of it, with no line left unfinished. The rule
  // covers it too, nobody is known to be writing to it, and it was still the same after that.
  claim if succeeds and result is some(found) {
    (any saved_progress(file, _) returned progress {
      (any io.Folder.open(_, path) returned opened { path == at and opened.name == file.name })
        and progress.stat == found.stat
        and progress.offset == found.stat.size
        and not progress.is_inside_line
    })
      and (any Clock.now() returned now { rule.covers(name, found.stat.modified, now) })
      and (any io.Folder.is_open_for_writing(_, path) returned is_open {
        path == at and is_open != true
      })
      and any io.Folder.stat(_, path) returned stat { path == at and stat == found.stat }
  }

  file = folder.open(at) catch io.Error { reason: :missing | :link | :is_folder | :not_file, .. } {
    return none
  }

  details = file_details.metadata_of(file)
  progress = saved_progress(file, positions.path_of(position_name(file.stat())))
  if not is_removable(folder, at, name, progress, rule) { return none }
  Removable { stat: progress.stat, has_other_name: details.links > 1 }
}

// Returns false if nothing has that name any more.
fn hide(folder: io.Folder, name: Str) -> Bool {
  move(folder, name, hidden_name(name)) catch io.Error { reason: :missing, .. } { return false }
  true
}

// Removes what was hidden from this name and returns it, or else puts it back. The removal isn't
// durable until the folder is synced.
fn finish(folder: io.Folder, name: Str, tenant: Tenant, positions: Positions) -> Removable? {
  // Only the hidden name is removed, under a rule, and once what has that name has been checked.
  claim before io.Folder.remove(parent, path, _) {
    path == hidden_name(name) and any check(checked_in, at, own_name, used, _) returned found {
      checked_in.name == parent.name
        and at == path
        and own_name == name
        and tenant.remove_shipped == used
        and found is not none
    }
  }

  // A skipped file isn't removed, whatever the rule says.
  claim if tenant.matches_skip_names(name) { io.Folder.remove never called }

  claim if succeeds { (result is not none) == (io.Folder.remove returned _) }

  unmark_position(folder, name, positions)
  removed = remove_hidden(folder, name, tenant, positions) catch e {
    unmark_position(folder, name, positions)
    put_back(folder, name, tenant)
    fail e
  }

  if removed is none { put_back(folder, name, tenant) }
  removed
}

fn remove_hidden(folder: io.Folder, name: Str, tenant: Tenant, positions: Positions) -> Removable? {
  // An earlier run may have hidden it, before its name was to be skipped.
  if tenant.matches_skip_names(name) { return none }

  hidden = hidden_name(name)
  file = try check(folder, hidden, name, try tenant.remove_shipped, positions)
  saved_at = positions.path_of(position_name(file.stat))
  if not file.has_other_name and lacks_creation_time(saved_at) {
    folder.sync()  // Under its own name, a file with a marked position would be shipped again.
    mark_for_removal(saved_at)
  }

  folder.remove(hidden, durable: false)
  file
}

// Gives a hidden file its position back, if an attempt to remove it got as far as marking that.
fn unmark_position(folder: io.Folder, name: Str, positions: Positions) {
  if folder.stat(hidden_name(name)) is some(stat) and stat.kind is :file {
    unmark_for_removal(positions.path_of(position_name(stat)))
  }
}

// The name may have been taken meanwhile, and that file mustn't be replaced.
fn put_back(folder: io.Folder, name: Str, tenant: Tenant) {
  var number = 0
  loop {
    free_name: Text = if number == 0 {
      name
    } else {
      spare_name(name, number, tenant) else fail folder.error(name, :exists)
    }

    move(folder, hidden_name(name), free_name) catch io.Error { reason: :exists, .. } {
      number += 1
      continue
    }

    return
  }
}

// A new name mustn't keep a file's lines from being shipped, or expose a skipped file.
fn spare_name(name: Str, number: Int, tenant: Tenant) -> Text? {
  for spare in [fitted("", name, ".kept-{number}"), fitted("kept-{number}.", name, "")] {
    if tenant.matches_skip_names(spare) == tenant.matches_skip_names(name) { return spare }
  }

  none
}

// This needn't be durable by itself, since a file is found under either name.
fn move(folder: io.Folder, from: Str, to: Str) { folder.rename_new(from, to, durable: false) }
