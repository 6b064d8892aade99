// Splits a spool's bytes into batches of whole lines. A line ends with a newline, which is part of
// it, and may hold any other bytes.
import ./buckets { Lines }

// A batch is held in memory, and the upper bound keeps the sums of its sizes well within an Int.
pub type ByteLimit = Int where 1 <= it <= 1 << 30

// A piece takes some 50 bytes of memory beside its lines, which may be a single byte.
const max_pieces = 1000

pub data Limits {
  max_bytes: ByteLimit,
  max_lines: Lines,  // A batch with more lines than a bucket holds could never be paid for.
}

pub data Batch { body: List<u8>, lines: Lines }

pub type Piece =
  | batch(Batch)
  // A line that's over the limit on its own, or as much of one as there is so far.
  | too_large(List<u8>)

pub fn Piece.bytes(self) -> [u8] {
  match self {
    :batch(batch) => batch.body
    :too_large(line) => line
  }
}

pub spec fn ends_a_line(bytes: [u8]) -> Bool { bytes.size > 0 and bytes[bytes.size - 1] == '\n' }

// No line begins partway through these bytes.
pub spec fn is_within_one_line(bytes: [u8]) -> Bool {
  bytes.size == 0 or not bytes[..bytes.size - 1].has('\n')
}

pub spec fn is_right(piece: Piece, limits: Limits) -> Bool {
  match piece {
    :batch(batch) => ends_a_line(batch.body)
      and batch.body.size <= limits.max_bytes
      and batch.lines == batch.body.count(byte => byte == '\n')
      and batch.lines <= limits.max_lines
    // It's a single line, and has reached the limit before its newline.
    :too_large(line) => line.size >= limits.max_bytes
      and is_within_one_line(line)
      and line[limits.max_bytes - 1] != '\n'
  }
}

// The start of a line that may yet turn out to fit in a batch.
pub spec fn is_unfinished(bytes: [u8], limits: Limits) -> Bool {
  bytes.size < limits.max_bytes and not bytes.has('\n')
}

// Splits bytes that begin at the start of a line. Only an unfinished last line is left over, unless
// there are more than `max_pieces`.
pub fn split(unread: [u8], limits: Limits) -> List<Piece> {
  // The pieces have every byte exactly once and in order, up to what's left over.
  spec joined = result.flat_map(piece => piece.bytes())
  claim joined.size <= unread.size and joined == unread[..joined.size]
  claim is_unfinished(unread[joined.size..], limits) or result.size == max_pieces

  claim result.size <= max_pieces
  claim every piece in result { is_right(piece, limits) }

  // No line is divided between two pieces.
  claim every at in 0..result.size - 1 { ends_a_line(result[at].bytes()) }

  var pieces = List<Piece>(), done = 0
  while done < unread.size and pieces.size < max_pieces {
    invariant pieces.flat_map(piece => piece.bytes()) == unread[..done]
    invariant every at, piece in pieces {
      ends_a_line(piece.bytes()) or (at == pieces.size - 1 and done == unread.size)
    }

    piece = first_piece(unread[done..], limits) else break
    done += piece.bytes().size
    pieces.push(piece)
  }

  pieces
}

pub fn first_piece(unread: [u8], limits: Limits) -> Piece? {
  claim (result is none) == is_unfinished(unread, limits)
  claim if result is some(piece) {
    0 < piece.bytes().size <= unread.size
      and piece.bytes() == unread[..piece.bytes().size]
      and is_right(piece, limits)
      and (ends_a_line(piece.bytes()) or piece.bytes().size == unread.size)
  }

  fitting = unread.first_items(limits.max_bytes)
  var size = 0, lines = 0
  while lines < limits.max_lines and fitting[size..].find('\n') is some(newline) {
    invariant lines == fitting[..size].count(byte => byte == '\n')
    invariant if lines == 0 { size == 0 } else { ends_a_line(fitting[..size]) }

    size += newline + 1
    lines += 1
  }

  if lines > 0 { return :batch(Batch { body: copy fitting[..size], lines }) }
  if unread.size < limits.max_bytes { return none }
  :too_large(copy first_line(unread))
}

// Returns the bytes up to and including the first newline, or all of them if there's none.
pub fn first_line(bytes: [u8]) -> [u8] {
  claim result.is_prefix_of(bytes) and is_within_one_line(result)
  claim ends_a_line(result) or result == bytes

  if bytes.find('\n') is some(newline) { bytes[..newline + 1] } else { bytes }
}
