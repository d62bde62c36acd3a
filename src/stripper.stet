// Runs the state machine over a capture that arrives in chunks.
import ./machine { Mode, introducer }

pub type Stripper { pub readonly mode: Mode = :text }

pub fn Stripper.new() -> Stripper { Stripper {} }

fn Stripper.feed_byte(edit self, byte: u8, edit out: List<u8>) {
  step = machine.step(@mode, byte)
  match step.kept {
    :nothing => {}
    :byte => out.push(byte)
    :introducer_and_byte => out.extend([introducer, byte])
  }

  @mode = step.mode
}

// Reads the capture's next chunk, and adds its text to `out`.
pub fn Stripper.feed_bytewise(edit self, chunk: [u8], edit out: List<u8>) {
  for byte in chunk { @feed_byte(byte, edit out) }
}
