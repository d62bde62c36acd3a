// Runs a Stripper over a capture that arrives in chunks, and writes a row for each piece that it
// removes. It keeps only as much of a piece as a row can show.
import ./capture_spec
import ./list_spec
import ./machine
import ./pieces_spec
import ./rows { Kind, Row, max_shown }
import ./stripper { Stripper, reads_on }

// The introducer, the letter, all that a row shows and one more byte.
const head_size = max_shown + 3

pub type Lister {
  pub readonly kinds: List<Kind>,
  pub readonly stripper: Stripper = Stripper(),
  pub readonly seen: ProofOnly<List<u8>> = proof_only([]),  // all that's been read

  // Where the text has got to.
  line: Int = 1,
  column: Int = 1,

  // The start of the unfinished piece. A blob's length can have any number of leading zeros, so its
  // payload needn't begin within `head`.
  head: List<u8> = [],
  payload: List<u8> = [],
}

spec fn start_of(bytes: [u8], size: Size) -> [u8] { bytes[..min(size, bytes.size)] }

// True if all that this holds is right for `seen`. It doesn't depend on how that was split.
pub spec fn Lister.is_in_step(self) -> Bool {
  text = capture_spec.text_of(@seen)
  piece = pieces_spec.unfinished(@seen)
  @stripper.has_read(@seen)
    and @line == list_spec.line_after(text)
    and @column == list_spec.column_after(text)
    and @line <= @seen.size + 1
    and @column <= @seen.size + 1 - Int(@stripper.mode is :introduced)
    and @head == start_of(piece, head_size)
    and @payload
      == if @stripper.mode is :payload(_) {
        start_of(list_spec.after_colon(piece), max_shown + 1)
      } else {
        []
      }
}

// The rows of the pieces that have ended.
pub spec fn Lister.listed(self) -> [u8] { list_spec.of(pieces_spec.ended_in(@seen), @kinds) }

pub fn Lister.new(take kinds: List<Kind>) -> Lister {
  claim result.kinds == kinds and result.seen == [] and result.is_in_step()

  Lister { kinds }
}

// As much of the unfinished piece's content as has been kept, if it's of this kind.
spec fn Lister.content(self, kind: Kind) -> [u8] {
  match kind {
    :cursor | :colour | :title => @head[min(2, @head.size)..]
    :other | :broken | :cut => @head[min(1, @head.size)..]
    :blob => @payload[..]
  }
}

// Writes the row of the unfinished piece, as one of this kind that lies between these offsets.
fn Lister.write_row(self, kind: Kind, start: Size, end: Size, edit out: Text) {
  proved require start <= end
  proved require kind is :blob or @head.size >= if kind is :broken | :cut { 1 } else { 2 }
  claim out
    == old out
      + if @kinds.has(kind) {
        rows.spelled(start, end - start, @line, @column, kind, @content(kind))
      } else {
        []
      }

  if not @kinds.has(kind) { return }

  content = match kind {
    :cursor | :colour | :title => @head[2..]
    :other | :broken | :cut => @head[1..]
    :blob => @payload[..]
  }

  Row { offset: start, size: end - start, line: @line, column: @column, kind, content }.write(
    edit out
  )
}

// Reads one byte, and writes the row of any piece that it ends.
inline fn Lister.advance(edit self, byte: u8, edit out: Text) {
  proved require @is_in_step() and @seen.size < Size.largest()
  claim @kinds == old @kinds and @seen == old @seen + [byte] and @is_in_step()
  claim out == old out + list_spec.of(pieces_spec.ended_by(old @seen, byte), @kinds)

  proof pieces_spec.unfinished_is_last(@seen)
  spec ended = pieces_spec.ended_by(@seen, byte)
  at = @stripper.position
  start = @stripper.cut_off_at() else at
  step = machine.step(@stripper.mode, byte)
  prove at == @seen.size and start == at - pieces_spec.unfinished(@seen).size
  prove @stripper.mode == capture_spec.mode_after(:text, @seen)
  if @stripper.mode is :payload(_) and @payload.size <= max_shown { @payload.push(byte) }

  proof if ended.first() is some(piece) { list_spec.start_is_enough(piece, @content(piece.kind)) }

  match step.ending {
    none => {}
    some(:removed(class)) => @write_row(rows.kind_of(class), start, at + 1, edit out)
    some(:broken) => @write_row(:broken, start, at, edit out)
  }

  prove out == old out + list_spec.of(ended, @kinds)
  if step.mode is :text | :introduced {
    @head.clear()
    @payload.clear()
  }

  if step.mode is not :text and @head.size < head_size { @head.push(byte) }

  @seen = proof_only(@seen + [byte])
  kept = @stripper.advance(byte)
  if kept is :nothing { return }
  if byte == '\n' {
    @line += 1
    @column = 1
  } else {
    @column += if kept is :introducer_and_byte { 2 } else { 1 }
  }
}

// Adds as many of the bytes as leave the list within this size.
inline fn keep(edit kept: List<u8>, bytes: [u8], max_size: Size) {
  if kept.size < max_size { kept.extend(bytes.first_items(max_size - kept.size)) }
}

// Takes the text, parameters or payload that `bytes` starts with, and returns its size.
inline fn Lister.take_run(edit self, bytes: [u8]) -> Size {
  proved require @is_in_step() and @seen.size + bytes.size <= Size.largest()
  claim result <= bytes.size and @seen == old @seen + bytes[..result] and @is_in_step()
  claim @kinds == old @kinds and @listed() == (old self).listed()

  spec earlier = @stripper
  spec text = capture_spec.text_of(@seen)
  prove earlier.mode == capture_spec.mode_after(:text, @seen) and earlier.position == @seen.size
  size = @stripper.take_run(bytes)
  run = bytes[..size]
  proof {
    reads_on(earlier, @stripper, @seen, run, if earlier.mode is :text { run } else { [] })
    pieces_spec.unfinished_is_last(@seen)
    pieces_spec.run_ends_none(@seen, run)
    if earlier.mode is :payload(_) { list_spec.payload_grows(pieces_spec.unfinished(@seen), run) }
  }

  @seen = proof_only(@seen + run)
  prove @stripper.mode == capture_spec.mode_after(:text, @seen)
  if size == 0 { return 0 }

  if @stripper.mode is :payload(_) { keep(edit @payload, run, max_shown + 1) }
  if @stripper.mode is not :text {
    keep(edit @head, run, head_size)
  } else if run.find_last('\n') is some(line_feed) {
    proof list_spec.column_moves(text, run, line_feed + 1)
    @line += run.count(byte => byte == '\n')
    @column = size - line_feed
  } else {
    proof list_spec.column_moves(text, run, 0)
    @column += size
  }

  size
}

// Reads the capture's next chunk, and adds the rows of the pieces that end in it to `out`.
pub fn Lister.feed(edit self, chunk: [u8], edit out: Text) {
  proved require @is_in_step()
  claim @kinds == old @kinds and @seen == old @seen + chunk and @is_in_step()
  claim if (old out).is_empty() { @listed() == (old self).listed() + out }

  if not @stripper.has_room(chunk, []) { panic("no capture has 64 PiB") }

  var at: Size = 0
  while at < chunk.size {
    // This is why it doesn't matter where a chunk ends.
    invariant @seen == old @seen + chunk[..at] and @is_in_step()

    at += @take_run(chunk[at..])
    if at == chunk.size { break }
    @advance(chunk[at], edit out)
    at += 1
  }
}

// Adds the row of the sequence that's cut off, if there's one. The capture has to end here.
pub fn Lister.finish(self, edit out: Text) {
  proved require @is_in_step()
  claim out == old out + list_spec.of(pieces_spec.cut_off_in(@seen), @kinds)

  proof pieces_spec.unfinished_is_last(@seen)
  start = @stripper.cut_off_at() else return
  proof list_spec.start_is_enough(pieces_spec.piece_at(@seen, [], :cut), @content(:cut))
  @write_row(:cut, start, @stripper.position, edit out)
}
