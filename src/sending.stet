// Deals with a file's lines in order: each batch is delivered, and each line that can't be is set
// aside. The cursor only moves on after that.
import tasks
import ./batches { Piece }
import ./canceling { Canceled }
import ./config { Tenant }
import ./cursor { Cursor, are_next, may_come_next }
import ./delivery { Collector, Refused }
import ./listing { Entry }
import ./positions { Positions, position_name }
import ./report { Tallies }
import ./set_aside { SetAsideFolder }
import ./skipping

// The two places that a tenant's lines can go.
pub data Sender { collector: Collector, aside: SetAsideFolder }

// Ships up to the size in the listing. Later lines wait for the next look, since another file may
// have got some before them, and so that a file that keeps growing doesn't hold up the others.
pub fn Sender.ship_up_to(
  edit self,
  edit place: Cursor,
  entry: Entry,
  tenant: Tenant,
  edit positions: Positions,
) {
  proved require not skipping.is_hidden(entry.name)

  // It reads on until it has reached that size or no more lines are complete, and no longer. It
  // only stops for a skipped name if the file wasn't begun, or was begun under one that's skipped
  // too.
  claim if succeeds {
    place.offset() >= entry.stat.size
      or (last Cursor.next_pieces returned pieces and pieces.is_empty())
      or (tenant.matches_skip_names(entry.name)
        and if place.begun_as() is some(name) { tenant.matches_skip_names(name) })
  }

  claim before Cursor.next_pieces(reader, _, end) {
    end == entry.stat.size and (not Cursor.next_pieces called or reader.offset() < end)
  }

  claim before Sender.ship_piece(_, _, _, _, sender) { sender == tenant }

  // Nothing goes under a skipped name, unless the file was begun under one that isn't.
  claim before Sender.ship_pieces(_, reader, _, _, _) {
    if tenant.matches_skip_names(entry.name) {
      reader.begun_as() is some(name) and not tenant.matches_skip_names(name)
    }
  }

  // Nothing of a file is sent or set aside until there's room for its position.
  claim before Sender.ship_pieces(_, _, _, _, _) {
    any Positions.reserve(_, name) returned _ { name == position_name(entry.stat) }
  }

  loop {
    if not tasks.yield_now() { fail Canceled {} }
    was_over_byte_limit = (place.unconfirmed_size() else 0) > tenant.limits.max_bytes
    pieces = place.next_pieces(tenant.limits, entry.stat.size)
    if pieces.is_empty() { return }

    // This comes after each read, which may find that the file has to begin again.
    if skipping.is_left_alone(entry.name, place.begun_as(), tenant) { return }

    // A read ends with any unconfirmed batch, so that's one piece unless it has too many lines.
    if was_over_byte_limit or (place.unconfirmed_size() is not none and pieces.size > 1) {
      Log.line(
        "{tenant.name}: warning: the limits were lowered, so the unconfirmed batch at byte {place.offset()} of {entry.name} is cut again, and its lines may be stored twice"
      )
    }

    positions.reserve(position_name(entry.stat))

    // After a refusal, the cursor cuts the same lines smaller.
    @ship_pieces(edit place, pieces, entry.name, tenant) catch Refused(_) {}
    if place.offset() >= entry.stat.size { return }
  }
}

fn Sender.ship_pieces(edit self, edit place: Cursor, pieces: [Piece], name: Str, tenant: Tenant) {
  proved require are_next(pieces, place, tenant.limits)
  claim Cursor.next_pieces never called

  for at, piece in pieces {
    invariant pieces[at..].flat_map(later => later.bytes()).is_prefix_of(place.ahead)

    @ship_piece(edit place, piece, name, tenant)
  }
}

fn Sender.ship_piece(edit self, edit place: Cursor, piece: Piece, name: Str, tenant: Tenant) {
  proved require piece.bytes().is_prefix_of(place.ahead)
    and may_come_next(piece, place.is_inside_line(), tenant.limits)

  // The cursor only moves past the very bytes that the collector has confirmed for this tenant, or
  // that are set aside.
  claim before Cursor.advance(_, passed) {
    passed == piece.bytes()
      and (Cursor.set_aside(part: passed) returned _
        or any Collector.deliver(_, sender, sent, _) returned _ {
          sender == tenant and piece == :batch(sent) and sent.body == passed
        })
  }

  // A line that isn't too large is only set aside if it's the one that was refused for good.
  claim before Cursor.set_aside(reader, part, _) {
    piece is :too_large(_) or reader.refusal_of(part) is not none
  }

  claim before Cursor.note_refusal(_, refused, _) {
    piece == :batch(refused) and Collector.deliver(batch: refused) failed Refused
  }

  // That's done once, and the cursor follows if and only if it succeeds.
  claim Collector.deliver.calls.size + Cursor.set_aside.calls.size <= 1
  claim if succeeds {
    place.offset() == (old place).offset() + piece.bytes().size
      and place.ahead == (old place).ahead[piece.bytes().size..]
      and place.is_inside_line() == not batches.ends_a_line(piece.bytes())
  } else {
    place.is_at(old place)
  }

  claim succeeds == (Collector.deliver returned _ or Cursor.set_aside returned _)

  // A batch goes with its own key, once that's saved.
  claim before Collector.deliver(_, _, sent, key) {
    any Cursor.begin_batch(_, body) returned saved_key { body == sent.body and saved_key == key }
  }

  // A line that's set aside is counted and logged before the cursor enters it.
  claim before Cursor.advance(moved, _) {
    if Cursor.set_aside called and not moved.is_inside_line() {
      Tallies.add_set_aside(tenant.id) called and Log.line called
    }
  }

  match piece {
    :too_large(part) => @set_aside(edit place, part, name, tenant, "is too large to send")
    :batch(batch) => if place.refusal_of(batch.body) is some(status) {
      @set_aside(edit place, batch.body, name, tenant, "was refused with status {status}")
    } else {
      key = place.begin_batch(batch.body)
      @collector.deliver(tenant, batch, key) catch Refused(refused) {
        place.note_refusal(batch, refused.status)
        fail refused
      }
    }
  }

  place.advance(piece.bytes())
}

fn Sender.set_aside(
  edit self,
  edit place: Cursor,
  part: [u8],
  name: Str,
  tenant: Tenant,
  why: LogLine,
) {
  proved require part.is_prefix_of(place.ahead)

  path = place.set_aside(part, edit @aside)
  if place.is_inside_line() { return }
  Tallies.add_set_aside(tenant.id)
  Log.line(
    "{tenant.name}: the line at byte {place.offset()} of {name} {why}, and is set aside in {path.display()}"
  )
}
