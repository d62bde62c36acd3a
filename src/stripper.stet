// Runs the state machine over a capture that arrives in chunks, and counts what it removes.
part bulk, blocks, marks, guessing

import masks
import cpu/filters
import cpu/simd512
import ./capture_spec
import ./lookahead { Source }
import ./machine { Class, Kept, Mode, introducer, terminator }
import ./progress { Counts, Progress }
import ./vectors { Block, block_at, block_size, mask_of }

const max_position = Size.largest()
const max_list_size = 1 << 48

pub type Stripper {
  pub readonly mode: Mode = :text,
  pub readonly position: Size = 0,  // how many bytes have been read
  sequence_start: Size = 0,         // where the unfinished sequence starts, or else `position`
  removed_by_class: [Size; 5] = [0; 5],
  pub readonly broken: Size = 0,
  pub readonly first_broken_at: Size? = none,
}
  claim @sequence_start <= @position and @broken <= @position
  claim if @mode is :text { @sequence_start == @position }
  claim if @first_broken_at is some(offset) { offset <= @position }
  claim every count in @removed_by_class { count <= @position }

spec fn counts_of(by_class: [Int]) -> Counts {
  require by_class.size == 5

  Counts {
    cursor: by_class[0],
    colour: by_class[1],
    title: by_class[2],
    blob: by_class[3],
    other: by_class[4],
  }
}

pub spec fn Stripper.progress(self, text: [u8]) -> Progress {
  Progress {
    text,
    mode: @mode,
    position: @position,
    sequence_start: @sequence_start,
    removed: counts_of(@removed_by_class),
    broken: @broken,
    first_broken_at: @first_broken_at,
  }
}

// True if the state machine goes from `earlier` to this by reading `chunk`, and gives `text`.
pub spec fn Stripper.follows(self, earlier: Stripper, chunk: [u8], text: [u8]) -> Bool {
  @progress(text) == earlier.progress([]).after(chunk)
}

// True if all that this holds is right for these bytes. It doesn't depend on how they were split.
pub spec fn Stripper.has_read(self, bytes: [u8]) -> Bool {
  opaque
  @progress(capture_spec.text_of(bytes)).is_that_of(bytes)
}

// Each chunk carries on from the bytes before it.
pub proof fn reads_on(earlier: Stripper, later: Stripper, before: [u8], chunk: [u8], text: [u8]) {
  require earlier.has_read(before), later.follows(earlier, chunk, text)
  claim later.has_read(before + chunk)
  claim capture_spec.text_of(before + chunk) == capture_spec.text_of(before) + text

  progress.can_be_joined(
    Progress { text: capture_spec.text_of(before) },
    earlier.progress([]),
    chunk,
  )
  prove later.progress(capture_spec.text_of(before) + text)
    == earlier.progress(capture_spec.text_of(before)).after(chunk)
  progress.follows_the_capture(earlier.progress(capture_spec.text_of(before)), before, chunk)
}

pub fn Stripper.new() -> Stripper {
  claim result.has_read([])

  Stripper {}
}

pub fn Stripper.removed(self, class: Class) -> Size { @removed_by_class[Int(class)] }

// If the capture ends here, returns the offset of the sequence that this cuts off.
pub fn Stripper.cut_off_at(self) -> Size? {
  if @mode is :text { none } else { @sequence_start }
}

// No count is above the position, and the text is at most the chunk and an introducer that was held
// back. So this rules out every overflow.
pub fn Stripper.has_room(self, chunk: [u8], out: [u8]) -> Bool {
  @position + chunk.size <= max_position and out.size + chunk.size < max_list_size
}

// Reads one byte, and returns what it adds to the text.
pub inline fn Stripper.advance(edit self, byte: u8) -> Kept {
  claim result == machine.step(old @mode, byte).kept
  claim @progress([]) == Progress { ..(old self).progress([]).step(byte), text: [] }
  claim every before: List<u8> {
    if (old self).has_read(before) { @has_read(before + [byte]) }
  }

  step = machine.step(@mode, byte)
  match step.ending {
    none => {}
    some(:removed(class)) => @removed_by_class[Int(class)] += 1
    some(:broken) => {
      @broken += 1
      if @first_broken_at is none { @first_broken_at = @sequence_start }
    }
  }

  if step.mode is :introduced { @sequence_start = @position }
  @mode = step.mode
  @position += 1
  if @mode is :text { @sequence_start = @position }
  step.kept
}

// The plain version of `feed`, which the fast code is compared with and timed beside.
pub fn Stripper.feed_bytewise(edit self, chunk: [u8], edit out: List<u8>) {
  require @has_room(chunk, out)
  claim never panics
  claim terminates
  claim @progress(out) == (old self).progress(old out).after(chunk)
  claim out == old out + capture_spec.text_from(old @mode, chunk)
  claim every before: List<u8> {
    if (old self).has_read(before) { @has_read(before + chunk) }
  }

  for at, byte in chunk {
    invariant @mode == capture_spec.mode_after(old @mode, chunk[..at])
    invariant @progress(out).after(chunk[at..]) == (old self).progress(old out).after(chunk)

    // This is why it doesn't matter where a chunk ends.
    invariant every before: List<u8> {
      if (old self).has_read(before) { @has_read(before + chunk[..at]) }
    }

    match @advance(byte) {
      :nothing => {}
      :byte => out.push(byte)
      :introducer_and_byte => out.extend([introducer, byte])
    }
  }
}

// Reads the capture's next chunk, and adds its text to `out`. This is `strip`, on a copy.
pub fn Stripper.feed(edit self, chunk: [u8], edit out: List<u8>) {
  require @has_room(chunk, out)
  claim same as Stripper.feed_bytewise
  claim @position == old @position + chunk.size
  claim @progress(out) == (old self).progress(old out).after(chunk)

  start = out.size
  out.grow_by(margin, 0)
  out.extend(chunk)
  prove out[start..][margin..] == chunk
  proof progress.can_be_joined(Progress { text: old out }, @progress([]), chunk)
  out.truncate(start + @strip(edit out[start..]))
  prove @follows(old self, chunk, out[start..])
  prove out == old out + out[start..]
}
