// Strips 64 bytes at a time, with no branch for each sequence. A mask has a bit for each byte of a
// block. Arithmetic on masks finds the bytes that are in sequences, and the rest are packed
// together.
part of stripper

const block_size = 64

// After this many bytes with no sequence, it's quicker to look for the next introducer and copy.
const stretch_size = 8 * block_size

type Block = [u8; block_size]

// How much of a chunk was stripped, and what it held.
data Taken { size: Size, text_size: Size, removed_by_class: [Int; 5] }

inline fn block_at(bytes: [u8], at: Size) -> Block {
  proved require at + block_size <= bytes.size

  var block = [u8(0); block_size]
  for k in 0..block_size { block[k] = bytes[at + k] }
  block
}

inline fn mask_of(block: Block, byte: u8) -> u64 { masks.bitmask_x64(k => block[k] == byte) }

// Copies the whole blocks of text that `bytes` starts with, and returns their size.
inline fn copy_text_blocks(bytes: [u8], edit out: [u8]) -> Size {
  proved require out.size >= bytes.size
  claim result <= bytes.size

  var at: Size = 0
  while at + block_size <= bytes.size {
    block = block_at(bytes, at)
    if mask_of(block, introducer) != 0 { break }
    for k in 0..block_size { out[at + k] = block[k] }
    at += block_size
  }

  at
}

// Strips text and whole sequences from the start of `bytes`, which is outside any sequence. It
// stops before a blob, before damage, or near the end.
inline fn strip_blocks(bytes: [u8], edit out: [u8]) -> Taken {
  proved require out.size >= bytes.size
  claim result.text_size <= result.size <= bytes.size

  // A sequence is counted at its introducer. `open` is 1 if the next block starts in one.
  var at: Size = 0, end: Size = 0, open: u64 = 0
  var sequences = 0, not_colours = 0, titles = 0, others = 0, is_stopped = false
  last = bytes.size - block_size - 1
  while at <= last and not is_stopped {
    invariant end <= at

    sequences_before = sequences
    stretch_last = min(at + stretch_size - block_size, last)
    while at <= stretch_last {
      invariant end <= at <= bytes.size

      block = block_at(bytes, at)
      next = block_at(bytes, at + 1)
      introducers = mask_of(block, introducer)
      terminators = mask_of(block, terminator)
      controls = masks.bitmask_x64(k => block[k] <= introducer)
      not_colour = masks.bitmask_x64(k => (block[k] == introducer) & (next[k] != 'C'))
      unusual =
        masks.bitmask_x64(k => (block[k] == introducer) & (next[k] != 'C') & (next[k] != 'M'))

      // If introducers and terminators take turns, this has the bits from each introducer up to its
      // terminator. They do if the introducers turn out to be the only control bytes in it.
      inside = terminators -% introducers -% open
      if unusual == 0 and (inside & controls) == introducers {
        sequences += introducers.count_ones()
        not_colours += not_colour.count_ones()
        end = filters.append_selected_u8(block, ~(inside | terminators), edit out, end)
        open = inside >> 63
        at += block_size
        continue
      }

      hint.cold_path()

      // Adding a bit after each start carries it through the parameters, to the byte that ends
      // them.
      starts = introducers & masks.bitmask_x64(k => (next[k] | 0x20) -% 'a' < 26)
      parameters = ~(introducers | terminators | mask_of(block, '\n') | mask_of(block, '\r'))
      carried = parameters +% ((starts <<% 1) | open)
      ends = carried & ~parameters
      dropped = (carried ^ parameters) | starts
      obstacles =
        (ends & ~terminators) | (introducers & (mask_of(next, 'B') | mask_of(next, introducer)))

      before_obstacle = ~obstacles & (obstacles -% 1)
      counted = starts & before_obstacle
      sequences += counted.count_ones()
      not_colours += (counted & not_colour).count_ones()
      title_starts = mask_of(next, 'T')
      titles += (counted & title_starts).count_ones()
      others += (counted & unusual & ~title_starts).count_ones()
      end = filters.append_selected_u8(block, ~dropped & before_obstacle, edit out, end)

      size = masks.first_set_bit(obstacles)
      at += size
      if size < block_size {
        open = (ends >> size) & 1
        is_stopped = true
        break
      }

      open = (dropped & ~ends) >> 63
    }

    if sequences == sequences_before and open == 0 and not is_stopped {
      size = copy_text_blocks(bytes[at..], edit out[end..])
      at += size
      end += size
    }
  }

  var removed_by_class = [not_colours - titles - others, sequences - not_colours, titles, 0, others]

  // Leave a sequence that hasn't ended to the state machine.
  if open != 0 {
    at = bytes[..at].find_last(introducer) else panic("an open sequence has an introducer")
    removed_by_class[Int(machine.class_of(bytes[at + 1]))] -= 1
  }

  if end > at { panic("stripping adds no bytes") }
  Taken { size: at, text_size: end, removed_by_class }
}
