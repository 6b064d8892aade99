// Reads a spool file on from its saved position, and moves that past the bytes that are dealt with.
import io
import tasks
import ./batches { Batch, Piece, ends_a_line, is_right, is_unfinished, is_within_one_line }
import ./positions { Head, Position, RefusedLine, hash, new_position, new_stream, tail_size }
import ./set_aside { LineCopy, SetAsideFolder, copy_size }

pub type Cursor {
  pub readonly file: io.File,
  name: Text,
  saved_at: Path,
  position: Position,
  tail: List<u8> = [],  // the bytes that `position.tail_hash` was made from, once they've been read
  has_unsaved_progress: Bool = false,
  // How many of the next lines are left of a batch that was refused. This needn't be saved, since
  // a full batch of them would only be refused again.
  suspects: Size = 0,
  // The bytes from the offset on, as far as the last read gave them. Only proofs use this.
  pub readonly ahead: ProofOnly<List<u8>> = proof_only([]),
}
  // Only reading and advancing can change the place.
  claim every method except [next_pieces, peek, advance] {
    @is_at(old self) and @ahead == old @ahead
  }

  // Only a refusal can condemn a line.
  claim every method except [note_refusal] {
    @position.refused is none or @position.refused == old @position.refused
  }

// Starts from the position that's saved at this path, or from the beginning if there's none.
pub fn Cursor.open(take file: io.File, name: Str, saved_at: Path) -> Cursor {
  position = positions.starting_position(file, saved_at)
  Cursor { file, name, saved_at, position, suspects: if position.refused is none { 0 } else { 1 } }
}

pub fn Cursor.offset(self) -> Size { @position.offset }
pub fn Cursor.begun_as(self) -> Text? { @position.begun_as }
pub fn Cursor.unconfirmed_size(self) -> Size? { @position.unconfirmed }

// Whether a read of this file found these bytes at this offset.
spec fn was_read(name: Str, offset: Int, bytes: [u8]) -> Bool {
  any io.File.read_at(file, at, into) returned count {
    file.name == name
      and 0 <= offset - at <= count <= into.size
      and bytes.is_prefix_of(into[offset - at..count])
  }
}

// What follows the start of a line that's too large is set aside, up to its newline and no further.
pub spec fn may_come_next(piece: Piece, is_inside_line: Bool, limits: batches.Limits) -> Bool {
  if is_inside_line {
    piece is :too_large(part) and part.size > 0 and is_within_one_line(part)
  } else {
    is_right(piece, limits)
  }
}

// Whether the pieces are what's ahead of the cursor, with no line divided between two of them.
pub spec fn are_next(pieces: [Piece], cursor: Cursor, limits: batches.Limits) -> Bool {
  pieces.flat_map(piece => piece.bytes()).is_prefix_of(cursor.ahead) and every at, piece in pieces {
    may_come_next(piece, at == 0 and cursor.is_inside_line(), limits)
      and (at == pieces.size - 1 or ends_a_line(piece.bytes()))
  }
}

// Returns the next pieces of the file's first `end` bytes, or an empty list if no more lines are
// complete there.
pub fn Cursor.next_pieces(edit self, limits: batches.Limits, end: Int) -> List<Piece> {
  // It skips nothing: the place stays where it was, or else goes back to the beginning.
  claim @is_at(old self) or (@offset() == 0 and not @is_inside_line())

  // It doesn't go back if the bytes before its place are still the same.
  claim every contents: List<u8> {
    if succeeds and io.holds(@file.name, contents) and (old self).has_place_in(contents) {
      @is_at(old self)
    }
  }

  // The pieces are the file's bytes from that place on, each exactly once and in order.
  claim if succeeds {
    are_next(result, self, limits) and was_read(@file.name, @offset(), @ahead)
  }

  // If the file is left alone meanwhile, no line that's ready before `end` is left waiting.
  claim every contents: List<u8> {
    if succeeds and result.is_empty() and io.holds(@file.name, contents) {
      @offset() <= contents.size and every stop in @offset()..=min(end, contents.size) {
        is_unfinished(contents[@offset()..stop], limits)
          and (not @is_inside_line() or stop == @offset())
      }
    }
  }

  // Nothing after `end` is taken, except to repeat a batch that may have arrived.
  claim if succeeds {
    @ahead.size <= max(end - @offset(), @position.unconfirmed else 0)
  }

  claim never uses files except [files.read]

  unread =
    @peek(if @is_inside_line() { max(copy_size, limits.max_bytes) } else { limits.max_bytes }, end)

  // This is asked again, since `peek` may have gone back to the beginning.
  if @is_inside_line() {
    return if unread.is_empty() { [] } else { [:too_large(copy batches.first_line(unread))] }
  }

  if @suspects == 0 { return batches.split(unread, limits) }

  // Whether half of the suspects are accepted or refused, only half are left to search.
  half = batches.Limits { ..limits, max_lines: (@suspects / 2).clamp(1, limits.max_lines) }
  if batches.first_piece(unread, half) is some(piece) { [piece] } else { [] }
}

pub fn Cursor.is_inside_line(self) -> Bool { @position.long_line_bytes > 0 }

pub spec fn Cursor.is_at(self, other: Cursor) -> Bool {
  @position.offset == other.position.offset
    and @position.long_line_bytes == other.position.long_line_bytes
}

spec fn Cursor.has_place_in(self, contents: [u8]) -> Bool {
  @offset() <= contents.size
    and hash(contents[max(@offset() - tail_size, 0)..@offset()]) == @position.tail_hash
}

// Returns the next bytes, without moving past them. If what came before them has changed, the file
// was truncated or rewritten, and the cursor goes back to its beginning.
fn Cursor.peek(edit self, max_bytes: Size, end: Int) -> List<u8> {
  // These are what the claims of `next_pieces` rest on.
  claim @is_at(old self) or (@offset() == 0 and not @is_inside_line())
  claim @file.name == old @file.name
  claim if succeeds { result == @ahead and was_read(@file.name, @offset(), result) }
  claim if succeeds {
    result.size <= max(end - @offset(), @position.unconfirmed else 0)
  }

  claim every contents: List<u8> {
    if succeeds and io.holds(@file.name, contents) {
      @offset() <= contents.size
        and result.is_prefix_of(contents[@offset()..])
        and (result.size >= min(max_bytes, min(end, contents.size) - @offset())
          or ends_a_line(result))
    }
  }

  claim every contents: List<u8> {
    if succeeds and io.holds(@file.name, contents) and (old self).has_place_in(contents) {
      @is_at(old self)
    }
  }

  // The tail is read along with the new bytes, so that the file can't change in between.
  before = min(@position.offset, tail_size)
  start = @position.offset - before
  wanted = min(max_bytes, max(end - @position.offset, @position.unconfirmed else 0))
  var bytes = List.filled((@file.size() - start).clamp(0, before + wanted), u8(0))
  count = @file.read_at(start, edit bytes)
  bytes.truncate(count)
  if bytes.size < before or hash(bytes[..before]) != @position.tail_hash {
    // This is saved even if no line follows, or the old place would match again once the file had
    // been refilled with the same lines.
    @position = new_position(@position.created)
    @has_unsaved_progress = true
    return @peek(max_bytes, end)
  }

  var unread = bytes.split_off(before)
  @tail = bytes

  // A batch that may have arrived has to be cut in the same place again, even if the file has
  // grown, or the collector couldn't tell that it's a repeat.
  if @position.unconfirmed is some(size) {
    if unread.get(size - 1) != '\n' {
      // That batch is gone, so the same lines in its place would be new ones, and need new keys.
      @position.stream = new_stream()
      @position.unconfirmed = none
      @has_unsaved_progress = true
      return @peek(max_bytes, end)
    }

    unread.truncate(size)
  }

  @ahead = proof_only(unread)
  unread
}

// Records that a batch of the next bytes is about to be sent, and returns its idempotency key.
pub fn Cursor.begin_batch(edit self, body: [u8]) -> Text {
  proved require body.is_prefix_of(@ahead) and not @is_inside_line()
  claim if succeeds {
    @position.unconfirmed == body.size and Cursor.save returned _
  }

  @position.unconfirmed = body.size
  @note_beginning(body)
  @save()

  // The body is part of the key, since the lines after the offset may be rewritten or cut again.
  hash(concat(["{@position.stream} {@position.offset} ", body]))
}

// Records what the file is known by, as its next bytes are about to go.
fn Cursor.note_beginning(edit self, next: [u8]) {
  if @position.begun_as is none { @position.begun_as = @name }
  if @offset() > 0 { return }
  head = next.first_items(tail_size)
  @position.head = Head { size: head.size, hash: hash(head) }
}

// Records that the collector refused the batch that was begun, and so has none of it.
pub fn Cursor.note_refusal(edit self, batch: Batch, status: u16) {
  // A line is never condemned for a batch that it shared.
  claim if @position.refused is some(line) { batch.lines == 1 and line.hash == hash(batch.body) }

  @position.stream = new_stream()
  @position.unconfirmed = none
  @position.refused = if batch.lines == 1 {
    RefusedLine { hash: hash(batch.body), status }
  } else {
    none
  }

  @suspects = batch.lines
  @has_unsaved_progress = true
}

// Returns the collector's status, if the next bytes are a line that it has refused for good.
pub fn Cursor.refusal_of(self, body: [u8]) -> u16? {
  claim if result is some(status) {
    @position.refused == RefusedLine { hash: hash(body), status }
  }

  line = try @position.refused
  if line.hash == hash(body) { line.status } else { none }
}

// Copies the next bytes, which are a line that can't be sent or a part of one, to that line's own
// file in `folder`. Returns the file's path. It's safe to repeat this after a crash.
pub fn Cursor.set_aside(edit self, part: [u8], edit folder: SetAsideFolder) -> Path {
  proved require part.is_prefix_of(@ahead)

  // The part is written after what's been copied of its line so far, and is then synced.
  claim before io.File.write_at(_, at, data) {
    at == old @position.long_line_bytes and data == part
  }

  claim if succeeds {
    any io.File.write_at(written, _, _) returned _ { written.name == result.display() }
      and after io.File.write_at(written, _, _) returned _ {
        any io.File.sync(synced) returned _ { synced.name == written.name }
      }
  }

  // Nothing is written until the folder has room for all that the line's file will hold.
  spec line_size = old @position.long_line_bytes + part.size
  claim before io.File.write_at(_, _, _) { SetAsideFolder.reserve(new_size: line_size) returned _ }
  claim before LineCopy.copy_start_again(_, _) {
    SetAsideFolder.reserve(new_size: line_size) returned _
  }

  copied = @position.long_line_bytes
  start = @position.offset - copied
  line = LineCopy { path: "{folder.path}/{@position.stream}-{start}.line", start, copied }
  file_size = folder.take_room(line, part, @file)

  // The stream is saved first, so that a repeat uses the same name.
  if not @is_inside_line() {
    @note_beginning(part)
    @save()
  }

  folder.write(line, part, file_size, @file)
  line.path
}

// Moves past the next bytes. That's saved with the next batch, or by `close`.
pub fn Cursor.advance(edit self, bytes: [u8]) {
  proved require bytes.size > 0 and bytes.is_prefix_of(@ahead)
  claim @offset() == (old self).offset() + bytes.size and @ahead == (old @ahead)[bytes.size..]
  claim @is_inside_line() == not ends_a_line(bytes)

  @ahead = proof_only(@ahead[bytes.size..])
  @tail = copy concat([@tail, bytes.last_items(tail_size)]).last_items(tail_size)
  @position.offset += bytes.size
  @position.tail_hash = hash(@tail)
  @position.unconfirmed = none
  @position.refused = none
  @position.head = none
  if @suspects > 0 {
    @suspects = max(@suspects - bytes.count(byte => byte == '\n'), 0)
  }

  @position.long_line_bytes = if bytes.ends_with("\n") {
    0
  } else {
    @position.long_line_bytes + bytes.size
  }

  @has_unsaved_progress = true
}

// This works even while the shipper is stopping.
pub fn Cursor.close(edit self) {
  if @has_unsaved_progress { tasks.uncanceled(forever, () => @save()) }
}

fn Cursor.save(edit self) {
  @position.save(@file, @saved_at)
  @has_unsaved_progress = false
}
