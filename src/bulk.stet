// The fast way to feed a Stripper. A reviewer only needs `feed`'s claim.
part of stripper

// A block has a byte for each bit of a mask. The window is twice as large, so that a whole block
// can be read from anywhere in the first one.
const block_size = 64
const window_size = 2 * block_size

const not_parameters = ascii_set("\x1b\x07\r\n")

// A table needs no branch on the class, which is hard to predict.
const mode_after_introducer: List<Mode> =
  List.filled_by(256, byte => machine.step(:introduced, u8(byte)).mode)

inline fn ends_parameters(byte: u8) -> Bool {
  (byte == introducer) | (byte == terminator) | (byte == '\n') | (byte == '\r')
}

// Adds `window[from..to]` to `out`. Copying a whole block takes a few instructions and no branch.
inline fn copy_short_run(window: [u8], from: Size, to: Size, edit out: List<u8>) {
  size = out.size + to - from
  out.extend(window[from..from + block_size])
  out.truncate(size)
}

// Takes the text, parameters or payload that `bytes` starts with, and returns its size.
inline fn Stripper.feed_run(edit self, bytes: [u8], edit out: List<u8>) -> Size {
  var size: Size = 0
  match @mode {
    :text => {
      size = bytes.find_or_end(introducer)
      out.extend(bytes[..size])
    }
    :parameters(_) => size = bytes.find_in_or_end(not_parameters)
    :payload(remaining) => {
      // The last byte ends the blob, so it's left for the state machine.
      size = min(remaining - 1, bytes.size)
      @mode = :payload(remaining - size)
    }
    :introduced | :blob | :length(_) => {}
  }

  @position += size
  size
}

// Does what `feed_bytewise` does, but takes each run of text, parameters or payload all at once.
pub simd fn Stripper.feed(edit self, chunk: [u8], edit out: List<u8>) {
  tested claim same as Stripper.feed_bytewise

  var at: Size = 0
  while at < chunk.size {
    // Where sequences are close together, one look at a block finds several. This takes those that
    // end in the block, with the text before each, and stops at a blob or at any damage.
    if @mode is :text and at + window_size <= chunk.size {
      window = chunk[at..at + window_size]
      stops = masks.bitmask_x64(k => ends_parameters(window[k]))
      var starts = masks.bitmask_x64(k => window[k] == introducer), done: Size = 0
      while starts != 0 {
        start = masks.first_set_bit(starts)
        match mode_after_introducer[window[start + 1]] {
          :parameters(class) => {
            end = masks.first_set_bit(stops & (~u64(1) <<% start))
            if end == block_size or window[end] != terminator { break }

            copy_short_run(window, done, start, edit out)
            @removed_by_class[Int(class)] += 1
            done = end + 1
          }
          :text => {
            copy_short_run(window, done, start, edit out)
            out.extend([introducer, window[start + 1]])
            done = start + 2
          }
          else => break
        }

        @sequence_start = @position + start
        starts = masks.clear_first_set_bit(starts)
      }

      @position += done
      at += done
      if done > 0 { continue }
    }

    // Otherwise take one run, however long, and give the byte after it to the state machine.
    at += @feed_run(chunk[at..], edit out)
    if at == chunk.size { return }

    @feed_byte(chunk[at], edit out)
    at += 1
  }
}
