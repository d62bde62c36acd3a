// Runs the state machine over a capture that arrives in chunks, and counts what it removes.
part bulk, blocks, guessing

import masks
import cpu/filters
import cpu/simd512
import ./capture
import ./machine { Class, Kept, Mode, introducer, terminator }

const max_position = Size.largest()
const max_list_size = 1 << 48

pub type Stripper {
  pub readonly mode: Mode = :text,
  pub readonly position: Size = 0,  // how many bytes have been read
  sequence_start: Size = 0,         // where the unfinished sequence starts, or else `position`
  removed_by_class: [Size; 5] = [0; 5],
  pub readonly broken: Size = 0,
  pub readonly first_broken_at: Size? = none,
}
  claim @sequence_start <= @position and @broken <= @position
  claim if @mode is :text { @sequence_start == @position }
  claim if @first_broken_at is some(offset) { offset <= @position }
  claim every count in @removed_by_class { count <= @position }

// True if all that this holds is right for these bytes. It doesn't depend on how they were split.
pub spec fn Stripper.has_read(self, bytes: [u8]) -> Bool {
  opaque
  @mode == capture.mode_after(:text, bytes)
    and @position == bytes.size
    and @sequence_start == (if @mode is :text { bytes.size } else { capture.latest_start(bytes) })
    and (every class: Class { @removed(class) == capture.count_of(bytes, :removed(class)) })
    and @broken == capture.count_of(bytes, :broken)
    and (@first_broken_at is none) == (@broken == 0)
    and (if @first_broken_at is some(offset) { offset == capture.first_broken(bytes) })
}

pub fn Stripper.new() -> Stripper {
  claim result.has_read([])

  Stripper {}
}

pub fn Stripper.removed(self, class: Class) -> Size { @removed_by_class[Int(class)] }

// If the capture ends here, returns the offset of the sequence that this cuts off.
pub fn Stripper.cut_off_at(self) -> Size? {
  if @mode is :text { none } else { @sequence_start }
}

// No count is above the position, and the text is at most the chunk and an introducer that was held
// back. So this rules out every overflow.
pub fn Stripper.has_room(self, chunk: [u8], out: [u8]) -> Bool {
  @position + chunk.size <= max_position and out.size + chunk.size < max_list_size
}

// Reads one byte, and returns what it adds to the text.
inline fn Stripper.advance(edit self, byte: u8) -> Kept {
  claim every before: List<u8> {
    if (old self).has_read(before) { @has_read(before + [byte]) }
  }

  step = machine.step(@mode, byte)
  match step.ending {
    none => {}
    some(:removed(class)) => @removed_by_class[Int(class)] += 1
    some(:broken) => {
      @broken += 1
      if @first_broken_at is none { @first_broken_at = @sequence_start }
    }
  }

  if step.mode is :introduced { @sequence_start = @position }
  @mode = step.mode
  @position += 1
  if @mode is :text { @sequence_start = @position }
  step.kept
}

// The plain version of `feed`, which the fast code is compared with and timed beside.
pub fn Stripper.feed_bytewise(edit self, chunk: [u8], edit out: List<u8>) {
  require @has_room(chunk, out)
  claim never panics
  claim terminates
  claim out == old out + capture.text_from(old @mode, chunk)
  claim every before: List<u8> {
    if (old self).has_read(before) { @has_read(before + chunk) }
  }

  for at, byte in chunk {
    invariant @mode == capture.mode_after(old @mode, chunk[..at])

    // This is why it doesn't matter where a chunk ends.
    invariant every before: List<u8> {
      if (old self).has_read(before) { @has_read(before + chunk[..at]) }
    }

    match @advance(byte) {
      :nothing => {}
      :byte => out.push(byte)
      :introducer_and_byte => out.extend([introducer, byte])
    }
  }
}

// Reads the capture's next chunk, and adds its text to `out`. This is `strip`, on a copy.
pub fn Stripper.feed(edit self, chunk: [u8], edit out: List<u8>) {
  require @has_room(chunk, out)
  tested claim same as Stripper.feed_bytewise

  start = out.size
  out.grow_by(margin, 0)
  out.extend(chunk)
  out.truncate(start + @strip(edit out[start..]))
}
