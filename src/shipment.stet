// Looks at one tenant's spool folder, and gives its files their turns one at a time, so that its
// lines arrive in order.
import io
import system { FileTime }
import tasks
import ./canceling { Canceled, without_blocking }
import ./config { Tenant }
import ./cursor { Cursor }
import ./delivery { Collector }
import ./ledger { Ledger, Outcome }
import ./listing { Entry, Renames, open_listed }
import ./ownership
import ./positions { Positions, TooManyFiles, position_name }
import ./problems { Problems }
import ./removal
import ./report { Tallies }
import ./sending { Sender }
import ./set_aside { NoRoom, SetAsideFolder }
import ./skipping

// A folder is looked at again if a file had left its name by its turn. A tenant can keep that up
// forever, so it stops after this many such looks.
const max_missed_looks = 3

// Each of these has a subfolder for each tenant.
pub data Folders { spool: Path, state: Path }

pub fn Folders.positions_of(self, tenant: Tenant) -> Path { "{@state}/{tenant.name}/positions" }
pub fn Folders.set_aside_of(self, tenant: Tenant) -> Path { "{@state}/{tenant.name}/set-aside" }

// What has happened in one look at the folder.
data Look { has_removed: Bool = false, has_missed: Bool = false, is_file_waiting: Bool = false }

pub type Shipment {
  tenant: Tenant,
  spool: Path,
  sender: Sender,
  ledger: Ledger,
  has_logged_wait: Bool = false,  // for room under `max_files`, and that wait hasn't ended
}

pub fn Shipment.new(tenant: Tenant, collector: Collector, folders: Folders) -> Shipment {
  Shipment {
    tenant,
    spool: folders.spool,
    sender: Sender {
      collector,
      aside: SetAsideFolder.new(folders.set_aside_of(tenant), tenant.quota.max_set_aside_bytes),
    },
    ledger: Ledger.new(
      Positions.new(folders.positions_of(tenant), tenant.quota.max_files),
      Problems.new(tenant.name),
    ),
  }
}

// Looks at the folder, and again if a file was missed or a removal has made room for one that
// waits. Returns true if all that it found was dealt with.
pub fn Shipment.ship_new_lines(edit self) -> Bool {
  @ledger.problems.start_afresh()
  @sender.aside.forget_count()  // The operator may have cleared it.
  var look = Look {}, is_done = false, missed_looks = 0
  while not is_done {
    look = Look {}
    @take_look(edit look) catch e {
      if e is io.Error(error) { @ledger.problems.note_error(error) }
      break
    }

    if look.is_file_waiting and look.has_removed { continue }
    if look.has_missed { missed_looks += 1 }
    is_done = not look.has_missed or missed_looks == max_missed_looks
  }

  // A wait for room is over unless the last look found it.
  @has_logged_wait = look.is_file_waiting

  Tallies.set_unfinished(@tenant.id, @ledger.count_unfinished())
  is_done and not look.is_file_waiting and @ledger.problems.is_empty()
}

fn Shipment.note_file_waits(edit self, name: Str, edit look: Look) {
  look.is_file_waiting = true
  if replace(edit @has_logged_wait, true) { return }
  Log.line(
    "{@tenant.name}: {name} and any other new files wait, since max_files ({@ledger.positions.limit}) has been reached"
  )
}

// Gives each listed file its turn, whatever happens to the others meanwhile.
fn Shipment.take_look(edit self, edit look: Look) {
  // No file is hidden for its removal by a name that this tenant skips.
  claim before removal.hide(_, name) { not (old @tenant).matches_skip_names(name) }

  // Tenants can write here, so it's opened in a way that follows none of their links.
  folder = without_blocking(() => io.Folder.open_to_read(@spool).subfolder(@tenant.name))
  var entries = ownership.list_and_update(folder, @tenant, edit @ledger)
  if removal.resume(@spool, entries, @tenant, edit @ledger) {
    entries = ownership.list_and_update(folder, @tenant, edit @ledger)
  }

  var changed = List<Entry>()
  for entry in entries {
    if not tasks.yield_now() { fail Canceled {} }
    if removal.remove_if_due(@spool, entry, @tenant, edit @ledger) {
      look.has_removed = true
    } else if @needs_turn(entry) {
      changed.push(entry)
    }
  }

  ownership.check_before_turns(folder, changed, @tenant, edit @ledger)
  var renames = Renames.new()
  for entry in changed.sorted_by(turn_order) {
    if not @take_turn(folder, entry, edit look) {
      look.has_missed = true
      renames.seek(entry)
    }

    // A rotated log has to stay ahead of its successor.
    for renamed in renames.take_found(folder) { _ = @take_turn(folder, renamed, edit look) }
  }
}

// Returns false if the name no longer leads to the file that was listed.
fn Shipment.take_turn(edit self, folder: io.Folder, entry: Entry, edit look: Look) -> Bool {
  // The room that a removal has made belongs to the files that were already waiting.
  if look.is_file_waiting and @ledger.needs_new_position(entry) { return true }

  was_found = @ship_file(folder, entry) catch e {
    match e {
      TooManyFiles(_) => @note_file_waits(entry.name, edit look)
      NoRoom(_) => @ledger.problems.note_line_waits(entry.name, @sender.aside.limit)
      io.Error(error) => {
        if tasks.is_canceled() { fail Canceled {} }
        @ledger.problems.note_error(error)
      }
      else => fail e
    }

    return true
  }

  if was_found and removal.remove_if_due(@spool, entry, @tenant, edit @ledger) {
    look.has_removed = true
  }

  was_found
}

// A file whose name isn't ordinary only has a turn if there's a position with its inode. It's then
// either finished, or left alone once that position has been checked.
fn Shipment.needs_turn(self, entry: Entry) -> Bool {
  if not entry.is_file() or @ledger.outcome_of(entry) is not none { return false }

  // A file that's stuck halfway through its removal may have a marked position, which it still
  // needs.
  if removal.name_before_hiding(entry.name) is not none { return false }
  skipping.kind_of(entry.name, @tenant) is :ordinary or @ledger.has_position(entry)
}

// The oldest file goes first, so that a rotated log is finished before its successor begins. They
// can have the same time, and then the slash sorts "log" after "log.1" and "log-20270107".
fn turn_order(entry: Entry) -> (FileTime, Text) { (entry.stat.modified, "{entry.name}/") }

// Returns false if the name no longer leads to the file that was listed.
fn Shipment.ship_file(edit self, folder: io.Folder, entry: Entry) -> Bool {
  claim before Sender.ship_up_to(_, _, listed, tenant, _) {
    listed == entry and tenant == old @tenant
  }

  saved_at = @ledger.position_path(entry)
  if skipping.is_left_alone_unopened(entry.name, saved_at, @tenant) {
    was_checked = ownership.release_unless_own(folder, entry, @tenant, edit @ledger)
    if was_checked { @ledger.settle(entry, :left_alone) }
    return true
  }

  if entry.stat.size > 0 and not @ledger.positions.has_room_for(position_name(entry.stat)) {
    fail TooManyFiles {}
  }

  if @ledger.too_little_room(entry) is some(room) and @sender.aside.room() <= room {
    fail NoRoom {}
  }

  @ledger.forget_too_little_room(entry.name)
  file = open_listed(folder, entry) else return false
  var place = Cursor.open(file, entry.name, saved_at)
  @sender.ship_up_to(edit place, entry, @tenant, edit @ledger.positions) catch e {
    @end_turn(folder, edit place, entry)
    if e is NoRoom(_) { @ledger.note_too_little_room(entry, @sender.aside.room()) }
    fail e
  }

  @end_turn(folder, edit place, entry)
  @ledger.settle(entry, outcome_of_turn(entry, place, @tenant))
  true
}

fn outcome_of_turn(entry: Entry, place: Cursor, tenant: Tenant) -> Outcome {
  if skipping.is_left_alone(entry.name, place.begun_as(), tenant) { return :left_alone }
  if place.offset() < entry.stat.size or place.is_inside_line() {
    :unfinished_line
  } else {
    :shipped
  }
}

fn Shipment.end_turn(edit self, folder: io.Folder, edit place: Cursor, entry: Entry) {
  place.close()

  // Past the beginning, the position that was saved is this file's.
  if place.offset() == 0 {
    _ = ownership.release_unless_own(folder, entry, @tenant, edit @ledger, opened: place.file)
  }
}
