// Runs the state machine over a capture that arrives in chunks, and counts what it removes.
part bulk, proofs/runs

import masks
import ./machine { Class, Mode, introducer, terminator }

const max_position = Size.largest()

pub type Stripper {
  pub readonly mode: Mode = :text,
  pub readonly position: Size = 0,  // how many bytes have been read
  sequence_start: Size = 0,         // the offset of the latest introducer that isn't in a payload
  removed_by_class: [Size; 5] = [0; 5],
  pub readonly broken: Size = 0,
  pub readonly first_broken_at: Size? = none,
}
  claim @sequence_start <= @position and @broken <= @position
  claim every count in @removed_by_class { count <= @position }

pub fn Stripper.new() -> Stripper { Stripper {} }

pub fn Stripper.removed(self, class: Class) -> Size { @removed_by_class[Int(class)] }

// If the capture ends here, returns the offset of the sequence that this cuts off.
pub fn Stripper.cut_off_at(self) -> Size? {
  if @mode is :text { none } else { @sequence_start }
}

// No count is above the position, so this one check rules out every overflow.
inline fn Stripper.check_position(self, chunk: [u8]) {
  if @position + chunk.size > max_position { panic("no capture is larger than 64 PiB") }
}

inline fn Stripper.feed_byte(edit self, byte: u8, edit out: List<u8>) {
  step = machine.step(@mode, byte)
  match step.kept {
    :nothing => {}
    :byte => out.push(byte)
    :introducer_and_byte => out.extend([introducer, byte])
  }

  match step.ending {
    none => {}
    some(:removed(class)) => @removed_by_class[Int(class)] += 1
    some(:broken) => {
      @broken += 1
      if @first_broken_at is none { @first_broken_at = @sequence_start }
    }
  }

  if step.mode is :introduced { @sequence_start = @position }
  @mode = step.mode
  @position += 1
}

// Reads the capture's next chunk, and adds its text to `out`.
pub fn Stripper.feed_bytewise(edit self, chunk: [u8], edit out: List<u8>) {
  @check_position(chunk)
  for byte in chunk { @feed_byte(byte, edit out) }
}
