// The fast way to feed a Stripper. A reviewer only needs `feed_in_bulk`'s claim.
part of stripper

// A block has a byte for each bit of a mask. The window is twice as large, so that a whole block
// can be read from anywhere in the first one.
const block_size = 64
const window_size = 2 * block_size

const not_parameters = ascii_set("\x1b\x07\r\n")

// A table needs no branch on the class, which is hard to predict.
const mode_after_introducer: List<Mode> =
  List.filled_by(256, byte => machine.step(:introduced, u8(byte)).mode)

inline fn ends_parameters(byte: u8) -> Bool {
  (byte == introducer) | (byte == terminator) | (byte == '\n') | (byte == '\r')
}

inline fn mode_after(letter: u8) -> Mode {
  claim result == machine.step(:introduced, letter).mode

  mode_after_introducer[letter]
}

// Returns the position of the first bit above `start` that's set, or 64 if there's none.
inline fn next_set_bit(mask: u64, start: masks.Lane64) -> Size {
  claim start < result <= block_size
  claim result == block_size or has_bit(mask, result)
  claim every k in start + 1..result { not has_bit(mask, k) }

  masks.first_set_bit(mask & (~u64(1) <<% start))
}

// Adds `window[from..to]` to `out`. Copying a whole block takes a few instructions and no branch.
inline fn copy_short_run(window: [u8], from: Size, to: Size, edit out: List<u8>) {
  proved require from <= to <= from + block_size <= window.size
  claim out == old out + window[from..to]

  size = out.size + to - from
  out.extend(window[from..from + block_size])
  out.truncate(size)
}

// Takes the text, parameters or payload that `bytes` starts with, and returns its size.
inline fn Stripper.feed_run(edit self, bytes: [u8], edit out: List<u8>) -> Size {
  proved require @position + bytes.size <= max_position

  var size: Size = 0
  match @mode {
    :text => {
      size = bytes.find_or_end(introducer)
      out.extend(bytes[..size])
    }
    :parameters(_) => size = bytes.find_in_or_end(not_parameters)
    :payload(remaining) => {
      // The last byte ends the blob, so it's left for the state machine.
      size = min(remaining - 1, bytes.size)
      @mode = :payload(remaining - size)
    }
    :introduced | :blob | :length(_) => {}
  }

  @position += size
  size
}

// Does what `feed_bytewise` does, but takes each run of text, parameters or payload all at once.
simd fn Stripper.feed_in_bulk(edit self, chunk: [u8], edit out: List<u8>) {
  require @has_room(chunk, out)
  claim same as Stripper.feed_bytewise

  prove every i in 0..=chunk.size { Stripper.feed_bytewise.reaches(i) }

  var at: Size = 0
  while at < chunk.size {
    invariant at <= chunk.size and @position == old @position + at
    invariant self == Stripper.feed_bytewise.after(at).self
    invariant out == Stripper.feed_bytewise.after(at).out

    // Where sequences are close together, one look at a block finds several. This takes those that
    // end in the block, with the text before each, and stops at a blob or at any damage.
    if @mode is :text and at + window_size <= chunk.size {
      window = chunk[at..at + window_size]
      stops = masks.bitmask_x64(k => ends_parameters(window[k]))
      var starts = masks.bitmask_x64(k => window[k] == introducer), done: Size = 0
      while starts != 0 {
        invariant done <= block_size + 1
          and @mode is :text
          and @position == old @position + at + done
        invariant every k in 0..block_size {
          has_bit(starts, k) == (k >= done and window[k] == introducer)
        }

        invariant self == Stripper.feed_bytewise.after(at + done).self
        invariant out == Stripper.feed_bytewise.after(at + done).out

        start = masks.first_set_bit(starts)
        prove done <= start < block_size and chunk[at + start] == introducer
        prove every i in at + done..at + start { chunk[i] != introducer } by {
          prove not has_bit(starts, i - at)
        }

        prove window[done..start] == chunk[at + done..at + start]

        var end = start + 1
        match mode_after(window[end]) {
          :parameters(class) => {
            end = next_set_bit(stops, start)
            if end == block_size or window[end] != terminator { break }

            prove every i in at + start + 2..at + end { not ends_parameters(chunk[i]) } by {
              prove not has_bit(stops, i - at)
            }

            proof sequence_is_removed(
              old self,
              chunk,
              old out,
              at + done,
              at + start,
              at + end,
              class,
            )
            copy_short_run(window, done, start, edit out)
            @removed_by_class[Int(class)] += 1
          }
          :text => {
            proof stray_introducer_is_kept(old self, chunk, old out, at + done, at + start)
            copy_short_run(window, done, start, edit out)
            out.extend([introducer, window[end]])
          }
          else => break
        }

        @sequence_start = @position + (start - done)
        @position += end + 1 - done
        done = end + 1
        starts = masks.clear_first_set_bit(starts)
      }

      at += done
      if done > 0 { continue }
    }

    // Otherwise take one run, however long, and give the byte after it to the state machine.
    spec from = at
    spec before = self
    at += @feed_run(chunk[at..], edit out)
    proof {
      if before.mode is :text { text_is_copied(old self, chunk, old out, from, at) }
      if before.mode is :parameters(_) {
        parameters_are_skipped(old self, chunk, old out, from, at)
      }

      if before.mode is :payload(remaining) {
        payload_is_skipped(old self, chunk, old out, from, at, remaining)
      }
    }

    prove self == Stripper.feed_bytewise.after(at).self
    prove out == Stripper.feed_bytewise.after(at).out
    if at == chunk.size { return }

    prove Stripper.feed_bytewise.reaches(at + 1)
    @feed_byte(chunk[at], edit out)
    at += 1
  }
}
