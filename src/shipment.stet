// Ships one tenant's spool folder, a batch at a time, so that its lines arrive in order.
import io
import system { FileTime }
import tasks
import ./batches { Piece }
import ./canceling { Canceled, without_blocking }
import ./config { Tenant }
import ./cursor { Cursor, are_next, may_come_next }
import ./delivery { Collector, Refused }
import ./ledger { Ledger }
import ./listing { Entry, Renames, open_listed }
import ./ownership
import ./positions { Positions, TooManyFiles, position_name }
import ./problems { Problems }
import ./removal
import ./report { Tallies }
import ./set_aside { NoRoom, SetAsideFolder }
import ./skipping

// A folder is looked at again if a file had left its name by its turn. A tenant can keep that up
// forever, so it stops after this many such looks.
const max_missed_looks = 3

// Each of these has a subfolder for each tenant.
pub data Folders { spool: Path, state: Path }

pub fn Folders.positions_of(self, tenant: Tenant) -> Path { "{@state}/{tenant.name}/positions" }
pub fn Folders.set_aside_of(self, tenant: Tenant) -> Path { "{@state}/{tenant.name}/set-aside" }

// What has happened in one look at the folder.
data Look { has_removed: Bool = false, has_missed: Bool = false, is_file_waiting: Bool = false }

pub type Shipment {
  tenant: Tenant,
  collector: Collector,
  spool: Path,
  aside: SetAsideFolder,
  ledger: Ledger,
  has_logged_wait: Bool = false,  // for room under `max_files`, and that wait hasn't ended
}

pub fn Shipment.new(tenant: Tenant, collector: Collector, folders: Folders) -> Shipment {
  Shipment {
    tenant,
    collector,
    spool: folders.spool,
    aside: SetAsideFolder.new(folders.set_aside_of(tenant), tenant.quota.max_set_aside_bytes),
    ledger: Ledger.new(
      Positions.new(folders.positions_of(tenant), tenant.quota.max_files),
      Problems.new(tenant.name),
    ),
  }
}

// Looks at the folder, and again if a file was missed or a removal has made room for one that
// waits. Returns true if all that it found was dealt with.
pub fn Shipment.ship_new_lines(edit self) -> Bool {
  @ledger.problems.start_afresh()
  @aside.forget_count()  // The operator may have cleared it.
  var look = Look {}, is_done = false, missed_looks = 0
  while not is_done {
    look = Look {}
    @take_look(edit look) catch e {
      if e is io.Error(error) { @ledger.problems.note_error(error) }
      break
    }

    if look.is_file_waiting and look.has_removed { continue }
    if look.has_missed { missed_looks += 1 }
    is_done = not look.has_missed or missed_looks == max_missed_looks
  }

  // A wait for room is over unless the last look found it.
  @has_logged_wait = look.is_file_waiting

  Tallies.set_unfinished(@tenant.id, @ledger.count_unfinished())
  is_done and not look.is_file_waiting and @ledger.problems.is_empty()
}

fn Shipment.note_file_waits(edit self, name: Str, edit look: Look) {
  look.is_file_waiting = true
  if replace(edit @has_logged_wait, true) { return }
  Log.line(
    "{@tenant.name}: {name} and any other new files wait, since max_files ({@ledger.positions.limit}) has been reached"
  )
}

// Gives each listed file its turn, whatever happens to the others meanwhile.
fn Shipment.take_look(edit self, edit look: Look) {
  // No file is hidden for its removal by a name that this tenant skips.
  claim before removal.hide(_, name) { not (old @tenant).matches_skip_names(name) }

  // Tenants can write here, so it's opened in a way that follows none of their links.
  folder = without_blocking(() => io.Folder.open_to_read(@spool).subfolder(@tenant.name))
  var entries = ownership.list_and_update(folder, @tenant, edit @ledger)
  if removal.resume(@spool, entries, @tenant, edit @ledger) {
    entries = ownership.list_and_update(folder, @tenant, edit @ledger)
  }

  var changed = List<Entry>()
  for entry in entries {
    if not tasks.yield_now() { fail Canceled {} }
    if removal.remove_if_due(@spool, entry, @tenant, edit @ledger) {
      look.has_removed = true
    } else if @needs_turn(entry) {
      changed.push(entry)
    }
  }

  ownership.check_before_turns(folder, changed, @tenant, edit @ledger)
  var renames = Renames.new()
  for entry in changed.sorted_by(turn_order) {
    if not @take_turn(folder, entry, edit look) {
      look.has_missed = true
      renames.seek(entry)
    }

    // A rotated log has to stay ahead of its successor.
    for renamed in renames.take_found(folder) { _ = @take_turn(folder, renamed, edit look) }
  }
}

// Returns false if the name no longer leads to the file that was listed.
fn Shipment.take_turn(edit self, folder: io.Folder, entry: Entry, edit look: Look) -> Bool {
  // The room that a removal has made belongs to the files that were already waiting.
  if look.is_file_waiting and @ledger.needs_new_position(entry) { return true }

  was_found = @ship_file(folder, entry) catch e {
    match e {
      TooManyFiles(_) => @note_file_waits(entry.name, edit look)
      NoRoom(_) => @ledger.problems.note_line_waits(entry.name, @aside.limit)
      io.Error(error) => {
        if tasks.is_canceled() { fail Canceled {} }
        @ledger.problems.note_error(error)
      }
      else => fail e
    }

    return true
  }

  if was_found and removal.remove_if_due(@spool, entry, @tenant, edit @ledger) {
    look.has_removed = true
  }

  was_found
}

// A file with a hidden or skipped name only has a turn if there's a position with its inode.
fn Shipment.needs_turn(self, entry: Entry) -> Bool {
  if not entry.is_file() or @ledger.outcome_of(entry) is not none { return false }

  // A file that's stuck halfway through its removal may have a marked position, which it still
  // needs.
  if removal.name_before_hiding(entry.name) is not none { return false }
  skipping.kind_of(entry.name, @tenant) is :ordinary or @ledger.has_position(entry)
}

// The oldest file goes first, so that a rotated log is finished before its successor begins. They
// can have the same time, and then the slash sorts "log" after "log.1" and "log-20270107".
fn turn_order(entry: Entry) -> (FileTime, Text) { (entry.stat.modified, "{entry.name}/") }

// Returns false if the name no longer leads to the file that was listed.
fn Shipment.ship_file(edit self, folder: io.Folder, entry: Entry) -> Bool {
  claim before Shipment.ship_up_to(_, _, listed) { listed == entry }

  stat = entry.stat
  saved_at = @ledger.position_path(entry)
  if skipping.is_left_alone_unopened(entry.name, saved_at, @tenant) {
    was_checked = ownership.release_unless_own(folder, entry, @tenant, edit @ledger)
    if was_checked { @ledger.settle(entry, :left_alone) }
    return true
  }

  if stat.size > 0 and not @ledger.positions.has_room_for(position_name(stat)) {
    fail TooManyFiles {}
  }

  if @ledger.too_little_room(entry) is some(room) and @aside.room() <= room { fail NoRoom {} }

  @ledger.forget_too_little_room(entry.name)
  file = open_listed(folder, entry) else return false
  var place = Cursor.open(file, entry.name, saved_at)
  @ship_up_to(edit place, entry) catch e {
    @end_turn(folder, edit place, entry)
    if e is NoRoom(_) { @ledger.note_too_little_room(entry, @aside.room()) }
    fail e
  }

  @end_turn(folder, edit place, entry)
  @ledger.settle(
    entry,
    if skipping.is_left_alone(entry.name, place.begun_as(), @tenant) {
      :left_alone
    } else if place.offset() < stat.size or place.is_inside_line() {
      :unfinished_line
    } else {
      :shipped
    },
  )

  true
}

fn Shipment.end_turn(edit self, folder: io.Folder, edit place: Cursor, entry: Entry) {
  place.close()

  // Past the beginning, the position that was saved is this file's.
  if place.offset() == 0 {
    _ = ownership.release_unless_own(folder, entry, @tenant, edit @ledger, opened: place.file)
  }
}

// Ships up to the size in the listing. Later lines wait for the next look, since another file may
// have got some before them, and so that a file that keeps growing doesn't hold up the others.
fn Shipment.ship_up_to(edit self, edit place: Cursor, entry: Entry) {
  proved require not skipping.is_hidden(entry.name)

  // It reads on until it has reached that size or no more lines are complete, and no longer. It
  // only stops for a skipped name if the file wasn't begun, or was begun under one that's skipped
  // too.
  claim if succeeds {
    place.offset() >= entry.stat.size
      or (last Cursor.next_pieces returned pieces and pieces.is_empty())
      or (@tenant.matches_skip_names(entry.name)
        and if place.begun_as() is some(name) { @tenant.matches_skip_names(name) })
  }

  claim before Cursor.next_pieces(reader, _, end) {
    end == entry.stat.size and (not Cursor.next_pieces called or reader.offset() < end)
  }

  // Nothing goes under a skipped name, unless the file was begun under one that isn't.
  claim before Shipment.ship_pieces(_, reader, _, _) {
    if (old @tenant).matches_skip_names(entry.name) {
      reader.begun_as() is some(name) and not (old @tenant).matches_skip_names(name)
    }
  }

  // Nothing of a file is sent or set aside until there's room for its position.
  claim before Shipment.ship_pieces(_, _, _, _) {
    any Positions.reserve(_, name) returned _ { name == position_name(entry.stat) }
  }

  loop {
    if not tasks.yield_now() { fail Canceled {} }
    was_over_byte_limit = (place.unconfirmed_size() else 0) > @tenant.limits.max_bytes
    pieces = place.next_pieces(@tenant.limits, entry.stat.size)
    if pieces.is_empty() { return }

    // This comes after each read, which may find that the file has to begin again.
    if skipping.is_left_alone(entry.name, place.begun_as(), @tenant) { return }

    // A read ends with any unconfirmed batch, so that's one piece unless it has too many lines.
    if was_over_byte_limit or (place.unconfirmed_size() is not none and pieces.size > 1) {
      Log.line(
        "{@tenant.name}: warning: the limits were lowered, so the unconfirmed batch at byte {place.offset()} of {entry.name} is cut again, and its lines may be stored twice"
      )
    }

    @ledger.positions.reserve(position_name(entry.stat))

    // After a refusal, the cursor cuts the same lines smaller.
    @ship_pieces(edit place, pieces, entry.name) catch Refused(_) {}
    if place.offset() >= entry.stat.size { return }
  }
}

fn Shipment.ship_pieces(edit self, edit place: Cursor, pieces: [Piece], name: Str) {
  proved require are_next(pieces, place, @tenant.limits)
  claim Cursor.next_pieces never called

  for at, piece in pieces {
    invariant pieces[at..].flat_map(later => later.bytes()).is_prefix_of(place.ahead)

    @ship_piece(edit place, piece, name)
  }
}

fn Shipment.ship_piece(edit self, edit place: Cursor, piece: Piece, name: Str) {
  proved require piece.bytes().is_prefix_of(place.ahead)
    and may_come_next(piece, place.is_inside_line(), @tenant.limits)

  // The cursor only moves past the very bytes that the collector has confirmed for this tenant, or
  // that are set aside.
  claim before Cursor.advance(_, passed) {
    passed == piece.bytes()
      and (Cursor.set_aside(part: passed) returned _
        or any Collector.deliver(_, sender, sent, _) returned _ {
          sender == old @tenant and piece == :batch(sent) and sent.body == passed
        })
  }

  // A line that isn't too large is only set aside if it's the one that was refused for good.
  claim before Cursor.set_aside(reader, part, _) {
    piece is :too_large(_) or reader.refusal_of(part) is not none
  }

  claim before Cursor.note_refusal(_, refused, _) {
    piece == :batch(refused) and Collector.deliver(batch: refused) failed Refused
  }

  // That's done once, and the cursor follows if and only if it succeeds.
  claim Collector.deliver.calls.size + Cursor.set_aside.calls.size <= 1
  claim if succeeds {
    place.offset() == (old place).offset() + piece.bytes().size
      and place.ahead == (old place).ahead[piece.bytes().size..]
      and place.is_inside_line() == not batches.ends_a_line(piece.bytes())
  } else {
    place.is_at(old place)
  }

  claim succeeds == (Collector.deliver returned _ or Cursor.set_aside returned _)

  // A batch goes with its own key, once that's saved.
  claim before Collector.deliver(_, _, sent, key) {
    any Cursor.begin_batch(_, body) returned saved_key { body == sent.body and saved_key == key }
  }

  // A line that's set aside is counted and logged before the cursor enters it.
  claim before Cursor.advance(moved, _) {
    if Cursor.set_aside called and not moved.is_inside_line() {
      Tallies.add_set_aside(old @tenant.id) called and Log.line called
    }
  }

  match piece {
    :too_large(part) => @set_aside(edit place, part, name, "is too large to send")
    :batch(batch) => if place.refusal_of(batch.body) is some(status) {
      @set_aside(edit place, batch.body, name, "was refused with status {status}")
    } else {
      key = place.begin_batch(batch.body)
      @collector.deliver(@tenant, batch, key) catch Refused(refused) {
        place.note_refusal(batch, refused.status)
        fail refused
      }
    }
  }

  place.advance(piece.bytes())
}

fn Shipment.set_aside(edit self, edit place: Cursor, part: [u8], name: Str, why: LogLine) {
  proved require part.is_prefix_of(place.ahead)

  path = place.set_aside(part, edit @aside)
  if place.is_inside_line() { return }
  Tallies.add_set_aside(@tenant.id)
  Log.line(
    "{@tenant.name}: the line at byte {place.offset()} of {name} {why}, and is set aside in {path.display()}"
  )
}
