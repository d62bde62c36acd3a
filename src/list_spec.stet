// What `--list` should print for a capture, in terms of its bytes alone.
import ./pieces_spec { Piece }
import ./rows { Kind }

pub spec fn of(removed: [Piece], kinds: [Kind]) -> [u8] {
  removed.flat_map(piece => if kinds.has(piece.kind) { row_of(piece) } else { [] })
}

pub spec fn row_of(piece: Piece) -> [u8] {
  rows.spelled(
    piece.offset,
    piece.bytes.size,
    line_after(piece.text_before),
    column_after(piece.text_before),
    piece.kind,
    content_of(piece),
  )
}

pub spec fn line_after(text: [u8]) -> Int { 1 + text.count(byte => byte == '\n') }

pub spec fn column_after(text: [u8]) -> Int {
  last = text.last() else return 1
  if last == '\n' { 1 } else { column_after(text[..text.size - 1]) + 1 }
}

pub spec fn content_of(piece: Piece) -> [u8] {
  match piece.kind {
    :cursor | :colour | :title => between(piece.bytes, 2, 1)
    :other => between(piece.bytes, 1, 1)
    :blob => after_colon(piece.bytes)
    :broken | :cut => between(piece.bytes, 1, 0)
  }
}

// Leaves out this many bytes at each end.
spec fn between(bytes: [u8], first: Size, last: Size) -> [u8] {
  if bytes.size < first + last { [] } else { bytes[first..bytes.size - last] }
}

// All that follows the first colon.
pub spec fn after_colon(bytes: [u8]) -> [u8] {
  last = bytes.last() else return []
  before = bytes[..bytes.size - 1]
  if before.has(':') { after_colon(before) + [last] } else { [] }
}

// A row doesn't depend on the content after its first 201 bytes.
pub proof fn start_is_enough(piece: Piece, start: [u8]) {
  require start.is_prefix_of(content_of(piece))
  require start.size == content_of(piece).size or start.size > 200

  spec line = line_after(piece.text_before)
  spec column = column_after(piece.text_before)
  claim row_of(piece)
    == rows.spelled(piece.offset, piece.bytes.size, line, column, piece.kind, start)
}

// Each byte after the last line feed moves the column by one.
pub proof fn column_moves(text: [u8], run: [u8], from: Int) {
  require 0 <= from <= run.size, every i in from..run.size { run[i] != '\n' }
  claim column_after(text + run) == column_after(text + run[..from]) + run.size - from

  if from < run.size { column_moves(text, run[..run.size - 1], from) }
}

pub proof fn payload_grows(bytes: [u8], run: [u8]) {
  require bytes.has(':')
  claim after_colon(bytes + run) == after_colon(bytes) + run

  if not run.is_empty() { payload_grows(bytes, run[..run.size - 1]) }
}
