// Leaves NUL padding out of the text, after its sequences have been stripped.
//
// An introducer that's followed by a NUL is text, but it might start a sequence without that NUL.
// So the NULs after an introducer are held back, and one is kept if it's needed to prevent that.
part padding_spec

import cpu/filters
import cpu/simd512
import ./capture_spec
import ./machine { introducer }
import ./vectors { Block, block_at, block_size, mask_of }

const nul: u8 = 0

// Where the filter is, between two bytes of text.
pub type Mode =
  | plain
  | introduced  // just after an introducer
  | holding     // after an introducer and at least one NUL

fn next_mode(mode: Mode, byte: u8) -> Mode {
  if byte == introducer { return :introduced }
  if byte == nul and mode is not :plain { :holding } else { :plain }
}

// True if a NUL that was held back has to go before this byte.
fn needs_nul(mode: Mode, byte: u8) -> Bool {
  mode is :holding and (byte.is_letter() or byte == introducer)
}

// Filters the text's next chunk.
pub simd fn drop(edit mode: Mode, text: [u8]) -> List<u8> {
  claim result == text_from(old mode, text) and mode == mode_after(old mode, text)
  claim terminates

  simd512.enable()

  // There's room for a NUL that was held back from the last chunk.
  var out = List<u8>.filled(text.size + 1, 0), at: Size = 0, end: Size = 0
  while at < text.size {
    invariant at <= text.size and out.size == text.size + 1
    invariant end + Int(mode is :holding) <= at + 1
    invariant mode == mode_after(old mode, text[..at])
      and out[..end] == text_from(old mode, text[..at])

    // A block is packed at once, unless one of its NULs might have to stay.
    if mode is not :holding and at + block_size <= text.size {
      block = block_at(text, at)
      nuls = mask_of(block, nul)
      after_introducers = (mask_of(block, introducer) <<% 1) | u64(Int(mode is :introduced))
      if nuls & after_introducers == 0 {
        proof block_is_packed(old mode, text, at, block, ~nuls, block_size)
        end = filters.append_selected_u8(block, ~nuls, edit out, end)
        mode = if block[block_size - 1] == introducer { :introduced } else { :plain }
        at += block_size
        continue
      }
    }

    stop = min(at + block_size, text.size)
    while at < stop {
      invariant at <= stop and out.size == text.size + 1
      invariant end + Int(mode is :holding) <= at + 1
      invariant mode == mode_after(old mode, text[..at])
        and out[..end] == text_from(old mode, text[..at])

      byte = text[at]
      if needs_nul(mode, byte) {
        out[end] = nul
        end += 1
      }

      if byte != nul {
        out[end] = byte
        end += 1
      }

      mode = next_mode(mode, byte)
      at += 1
    }
  }

  out.truncate(end)
  out
}

// What's left to add when the text ends. A bare introducer there would be a sequence that's cut
// off.
pub fn ending(mode: Mode) -> List<u8> {
  if mode is :holding { [nul] } else { [] }
}
