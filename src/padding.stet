// Leaves NUL padding out of the text, after its sequences have been stripped.
//
// An introducer that's followed by a NUL is text, but it might start a sequence without that NUL.
// So the NULs after an introducer are held back, and one is kept if it's needed to prevent that.
import ./machine { introducer }

const nul: u8 = 0

// Where the filter is, between two bytes of text.
pub type Mode =
  | plain
  | introduced  // just after an introducer
  | holding     // after an introducer and at least one NUL

fn next_mode(mode: Mode, byte: u8) -> Mode {
  if byte == introducer { return :introduced }
  if byte == nul and mode is not :plain { :holding } else { :plain }
}

// True if a NUL that was held back has to go before this byte.
fn needs_nul(mode: Mode, byte: u8) -> Bool {
  mode is :holding and (byte.is_letter() or byte == introducer)
}

// Filters the text's next chunk.
pub fn drop(edit mode: Mode, text: [u8]) -> List<u8> {
  var out = List<u8>()
  for byte in text {
    if needs_nul(mode, byte) { out.push(nul) }
    if byte != nul { out.push(byte) }
    mode = next_mode(mode, byte)
  }

  out
}

// What's left to add when the text ends. A bare introducer there would be a sequence that's cut
// off.
pub fn ending(mode: Mode) -> List<u8> {
  if mode is :holding { [nul] } else { [] }
}
