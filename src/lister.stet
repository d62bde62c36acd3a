// Runs a Stripper over a capture that arrives in chunks, and writes a row for each piece that it
// removes. It keeps only as much of a piece as a row can show.
import ./machine
import ./rows { Kind, Row, max_shown }
import ./stripper { Stripper }

// The introducer, the letter, all that a row shows and one more byte.
const head_size = max_shown + 3

pub type Lister {
  kinds: List<Kind>,
  pub readonly stripper: Stripper = Stripper(),

  // Where the text has got to.
  line: Int = 1,
  column: Int = 1,

  // The start of the unfinished piece. A blob's length can have any number of leading zeros, so its
  // payload needn't begin within `head`.
  head: List<u8> = [],
  payload: List<u8> = [],
}

pub fn Lister.new(take kinds: List<Kind>) -> Lister { Lister { kinds } }

// Writes the row of the unfinished piece, as one of this kind that lies between these offsets.
fn Lister.write_row(self, kind: Kind, start: Size, end: Size, edit out: Text) {
  if not @kinds.has(kind) { return }

  content = match kind {
    :cursor | :colour | :title => @head[2..]
    :other | :broken | :cut => @head[1..]
    :blob => @payload[..]
  }

  Row { offset: start, size: end - start, line: @line, column: @column, kind, content }.write(
    edit out
  )
}

inline fn Lister.advance(edit self, byte: u8, edit out: Text) {
  at = @stripper.position
  start = @stripper.cut_off_at() else at
  step = machine.step(@stripper.mode, byte)
  if @stripper.mode is :payload(_) and @payload.size <= max_shown { @payload.push(byte) }

  match step.ending {
    none => {}
    some(:removed(class)) => @write_row(rows.kind_of(class), start, at + 1, edit out)
    some(:broken) => @write_row(:broken, start, at, edit out)
  }

  if step.mode is :text | :introduced {
    @head.clear()
    @payload.clear()
  }

  if step.mode is not :text and @head.size < head_size { @head.push(byte) }

  kept = @stripper.advance(byte)
  if kept is :nothing { return }
  if byte == '\n' {
    @line += 1
    @column = 1
  } else {
    @column += if kept is :introducer_and_byte { 2 } else { 1 }
  }
}

// Adds as many of the bytes as leave the list within this size.
inline fn keep(edit kept: List<u8>, bytes: [u8], max_size: Size) {
  if kept.size < max_size { kept.extend(bytes.first_items(max_size - kept.size)) }
}

// Takes the text, parameters or payload that `bytes` starts with, and returns its size.
inline fn Lister.skip_run(edit self, bytes: [u8]) -> Size {
  size = @stripper.skip_run(bytes, proof_only([]))
  if size == 0 { return 0 }

  run = bytes[..size]
  if @stripper.mode is :payload(_) { keep(edit @payload, run, max_shown + 1) }
  if @stripper.mode is not :text {
    keep(edit @head, run, head_size)
  } else if run.find_last('\n') is some(line_feed) {
    @line += run.count(byte => byte == '\n')
    @column = size - line_feed
  } else {
    @column += size
  }

  size
}

// Reads the capture's next chunk, and adds the rows of the pieces that end in it to `out`.
pub fn Lister.feed(edit self, chunk: [u8], edit out: Text) {
  if not @stripper.has_room(chunk, []) { panic("no capture has 64 PiB") }

  var at: Size = 0
  while at < chunk.size {
    at += @skip_run(chunk[at..])
    if at == chunk.size { break }
    @advance(chunk[at], edit out)
    at += 1
  }
}

// Adds the row of the sequence that's cut off, if there's one. The capture has to end here.
pub fn Lister.finish(self, edit out: Text) {
  start = @stripper.cut_off_at() else return
  @write_row(:cut, start, @stripper.position, edit out)
}
