// Runs the state machine over a capture that arrives in chunks, and counts what it removes.
part bulk

import masks
import ./machine { Class, Mode, introducer, terminator }

pub type Stripper {
  pub readonly mode: Mode = :text,
  pub readonly position: Size = 0,  // how many bytes have been read
  sequence_start: Size = 0,         // the offset of the latest introducer that isn't in a payload
  removed_by_class: [Size; 5] = [0; 5],
  pub readonly broken: Size = 0,
  pub readonly first_broken_at: Size? = none,
}

pub fn Stripper.new() -> Stripper { Stripper {} }

pub fn Stripper.removed(self, class: Class) -> Size { @removed_by_class[Int(class)] }

// If the capture ends here, returns the offset of the sequence that this cuts off.
pub fn Stripper.cut_off_at(self) -> Size? {
  if @mode is :text { none } else { @sequence_start }
}

inline fn Stripper.feed_byte(edit self, byte: u8, edit out: List<u8>) {
  step = machine.step(@mode, byte)
  match step.kept {
    :nothing => {}
    :byte => out.push(byte)
    :introducer_and_byte => out.extend([introducer, byte])
  }

  match step.ending {
    none => {}
    some(:removed(class)) => @removed_by_class[Int(class)] += 1
    some(:broken) => {
      @broken += 1
      if @first_broken_at is none { @first_broken_at = @sequence_start }
    }
  }

  if step.mode is :introduced { @sequence_start = @position }
  @mode = step.mode
  @position += 1
}

// Reads the capture's next chunk, and adds its text to `out`.
pub fn Stripper.feed_bytewise(edit self, chunk: [u8], edit out: List<u8>) {
  for byte in chunk { @feed_byte(byte, edit out) }
}
