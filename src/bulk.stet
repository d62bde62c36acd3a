// The fast way to feed a Stripper. `feed`'s claim compares it with the bytewise loop.
part of stripper

const not_parameters = ascii_set("\x1b\x07\r\n")

// Takes the text, parameters or payload that `bytes` starts with, and returns its size.
inline fn Stripper.skip_run(edit self, bytes: [u8]) -> Size {
  proved require @position + bytes.size <= max_position

  var size: Size = 0
  match @mode {
    :text => size = bytes.find_or_end(introducer)
    :parameters(_) => size = bytes.find_in_or_end(not_parameters)
    :payload(remaining) => {
      // The last byte ends the blob, so it's left for the state machine.
      size = min(remaining - 1, bytes.size)
      @mode = :payload(remaining - size)
    }
    :introduced | :blob | :length(_) => {}
  }

  @position += size
  if @mode is :text { @sequence_start = @position }
  size
}

// Counts what `strip_blocks` took, which starts and ends outside any sequence.
inline fn Stripper.add(edit self, taken: Taken) {
  proved require @position + taken.size <= max_position

  @position += taken.size
  @sequence_start = @position
  for class, count in taken.removed_by_class {
    if not 0 <= count <= taken.size { panic("every sequence has at least one byte") }
    @removed_by_class[class] += count
  }
}

// Reads the capture's next chunk, writes its text at the start of `out`, and returns the size of
// that text. It may overwrite the rest of `out`. The text can be one byte longer than the chunk, if
// an introducer was held back.
pub simd fn Stripper.strip(edit self, chunk: [u8], edit out: [u8]) -> Size {
  require out.size > chunk.size
  claim result <= chunk.size + 1

  simd512.enable()
  if @position + chunk.size > max_position { panic("no capture has 64 PiB") }

  var at: Size = 0, end: Size = 0
  while at < chunk.size {
    invariant at <= chunk.size and @position == old @position + at
    invariant end + Int(@mode is :introduced) <= at + 1

    if @mode is :text and at + block_size < chunk.size {
      taken = strip_blocks(chunk[at..], edit out[end..])
      @add(taken)
      at += taken.size
      end += taken.text_size
    }

    // Take one run, however long, and give the byte after it to the state machine.
    size = @skip_run(chunk[at..])
    if @mode is :text {
      out[end..end + size].copy_from(chunk[at..at + size])
      end += size
    }

    at += size
    if at == chunk.size { break }

    kept = @advance(chunk[at])
    if kept is :introducer_and_byte {
      out[end] = introducer
      end += 1
    }

    if kept is not :nothing {
      out[end] = chunk[at]
      end += 1
    }

    at += 1
  }

  end
}
