// What dropping NULs makes of a whole text, and what users rely on. None of this runs.
part of padding

pub spec fn mode_after(mode: Mode, text: [u8]) -> Mode {
  last = text.last() else return mode
  next_mode(mode_after(mode, text[..text.size - 1]), last)
}

pub spec fn text_from(mode: Mode, text: [u8]) -> [u8] {
  last = text.last() else return []
  before = text[..text.size - 1]
  text_from(mode, before)
    + if needs_nul(mode_after(mode, before), last) {
      [nul, last]
    } else if last == nul {
      []
    } else {
      [last]
    }
}

// All that `--drop-nul` prints for this text.
pub spec fn dropped_from(text: [u8]) -> [u8] {
  text_from(:plain, text) + ending(mode_after(:plain, text))
}

// The mode is all that has to be carried from one chunk to the next.
pub proof fn splitting_changes_nothing(mode: Mode, first: [u8], second: [u8]) {
  claim mode_after(mode, first + second) == mode_after(mode_after(mode, first), second)
  claim text_from(mode, first + second)
    == text_from(mode, first) + text_from(mode_after(mode, first), second)

  if not second.is_empty() {
    splitting_changes_nothing(mode, first, second[..second.size - 1])
  }
}

// If no NUL in a block comes after an introducer, its first `lanes` bytes just lose their NULs.
proof fn block_is_packed(mode: Mode, text: [u8], at: Int, block: Block, kept: u64, lanes: Int) {
  require 0 <= at, at + block_size <= text.size, 0 <= lanes <= block_size
  require every k in 0..block_size { block[k] == text[at + k] }
  require every k in 0..block_size { has_bit(kept, k) == (block[k] != nul) }
  require every k in 1..block_size { block[k - 1] != introducer or block[k] != nul }

  spec before = mode_after(mode, text[..at])

  require before is :plain or before is :introduced and block[0] != nul

  claim text_from(mode, text[..at + lanes])
    == text_from(mode, text[..at]) + filters.selected(block, kept, lanes)
  claim if lanes > 0 {
    mode_after(mode, text[..at + lanes])
      == if block[lanes - 1] == introducer { Mode.introduced } else { Mode.plain }
  }

  decreases lanes

  if lanes > 0 { block_is_packed(mode, text, at, block, kept, lanes - 1) }
}

// The rest is worded from README.md. Bytes are spelled out, and none of the filter's helpers is
// used, so that a slip in those can't change these too.

// Every other byte is still there, unaltered and in order, and nothing takes a NUL's place.
pub proof fn only_nuls_are_dropped(text: [u8]) {
  claim dropped_from(text).filter(byte => byte != 0) == text.filter(byte => byte != 0)
  claim dropped_from(text).size <= text.size

  if not text.is_empty() { only_nuls_are_dropped(text[..text.size - 1]) }
}

// True if an introducer would start a sequence, were it followed by `text[at..]`.
spec fn would_start_sequence(text: [u8], at: Int) -> Bool {
  next = text.get(at) else return true
  next == 0x1b or 'a' <= next <= 'z' or 'A' <= next <= 'Z'
}

// A NUL is only left where it keeps the introducer before it from starting a sequence.
pub proof fn no_other_nul_is_left(text: [u8]) {
  spec out = dropped_from(text)
  claim every i in 0..out.size {
    if out[i] == 0 {
      i > 0 and out[i - 1] == 0x1b and would_start_sequence(out, i + 1)
    }
  }

  nuls_so_far_are_needed(text)
}

// The same, before the text has ended.
proof fn nuls_so_far_are_needed(text: [u8]) {
  spec out = text_from(:plain, text)
  claim if mode_after(:plain, text) is not :plain { out.last() == 0x1b }
  claim every i in 0..out.size {
    if out[i] == 0 {
      0 < i < out.size - 1 and out[i - 1] == 0x1b and would_start_sequence(out, i + 1)
    }
  }

  if not text.is_empty() { nuls_so_far_are_needed(text[..text.size - 1]) }
}

// Dropping NULs never makes a sequence, or the start of one.
pub proof fn no_sequence_is_made(bytes: [u8]) {
  spec out = dropped_from(capture_spec.text_of(bytes))
  claim every i in 0..out.size {
    if out[i] == 0x1b { not would_start_sequence(out, i + 1) }
  }

  if not bytes.is_empty() { no_sequence_is_made(bytes[..bytes.size - 1]) }
}
