// The fast way to feed a Stripper. A reviewer only needs the claims on `strip`.
part of stripper

// Text is written this far behind what's being read, since a block is always written whole.
pub const margin = 2 * block_size

// Where blobs or damage are closer together than `short_run`, single steps are quicker than blocks.
const short_run = 16
const crowded_stretch = 128

const not_parameters = ascii_set("\x1b\x07\r\n")

// Takes the text, parameters or payload that `bytes` starts with, and returns its size. `text` is
// the text so far.
inline fn Stripper.skip_run(edit self, bytes: [u8], text: ProofOnly<List<u8>>) -> Size {
  proved require @position + bytes.size <= max_position
  claim result <= bytes.size and @position == old @position + result
  claim (@mode is :introduced) == (old @mode is :introduced)
  claim @progress(if @mode is :text { text + bytes[..result] } else { text }).after(bytes[result..])
    == (old self).progress(text).after(bytes)

  spec before = @progress(text)
  var size: Size = 0
  match @mode {
    :text => size = bytes.find_or_end(introducer)
    :parameters(_) => size = bytes.find_in_or_end(not_parameters)
    :payload(remaining) => {
      // The last byte ends the blob, so it's left for the state machine.
      size = min(remaining - 1, bytes.size)
      @mode = :payload(remaining - size)
    }
    :introduced | :blob | :length(_) => {}
  }

  proof progress.run_is_taken(before, bytes, size)
  @position += size
  if @mode is :text { @sequence_start = @position }
  size
}

// `skip_run`, for a caller that looks at the run itself.
pub inline fn Stripper.take_run(edit self, bytes: [u8]) -> Size {
  proved require @position + bytes.size <= max_position
  claim result <= bytes.size and capture_spec.is_run(old @mode, bytes[..result])
  claim @follows(old self, bytes[..result], if old @mode is :text { bytes[..result] } else { [] })

  spec before = @progress([])
  size = @skip_run(bytes, proof_only([]))
  proof progress.run_is_taken(before, bytes[..size], size)
  size
}

// Counts what `strip_blocks` took, which starts and ends outside any sequence.
inline fn Stripper.add(edit self, taken: Taken) {
  proved require @mode is :text and @position + taken.size <= max_position
  proved require every count in taken.removed_by_class { 0 <= count <= taken.size }
  claim @progress([]) == (old self).progress([]).then(taken.progress([]))

  @position += taken.size
  @sequence_start = @position
  for class, count in taken.removed_by_class {
    if not 0 <= count <= taken.size { panic("every sequence has at least one byte") }
    @removed_by_class[class] += count
  }
}

// True if the state machine should have the next byte too, since no long run can start there.
inline fn Stripper.is_quicker_bytewise(self, is_crowded: Bool) -> Bool {
  match @mode {
    :introduced | :blob | :length(_) => true
    :text | :parameters(_) => is_crowded
    :payload(remaining) => remaining < short_run
  }
}

// Reads the capture's next chunk, which is `buffer[margin..]`. Writes its text at the start of the
// buffer, and returns the size of that text. It may overwrite the rest.
pub simd fn Stripper.strip(edit self, edit buffer: [u8]) -> Size {
  require buffer.size >= margin
  claim terminates

  // The text can be one byte longer than the chunk, if an introducer was held back.
  claim result <= buffer.size - margin + 1 and @position == old @position + buffer.size - margin

  // The text, the counts and the offsets are the state machine's.
  claim @follows(old self, (old buffer)[margin..], buffer[..result])

  simd512.enable()
  if buffer.size - margin > max_position - @position { panic("no capture has 64 PiB") }

  // All along, the state machine would reach the goal if it read the rest.
  spec input = buffer
  spec goal = @progress([]).after(input[margin..])
  var at: Size = margin, end: Size = 0
  while at < buffer.size {
    invariant margin <= at <= buffer.size and @position == old @position + at - margin
    invariant end + Int(@mode is :introduced) <= at - margin + 1
    invariant buffer[at..] == input[at..] and @progress(buffer[..end]).after(input[at..]) == goal

    var crowded_until = at
    if @mode is :text and at + block_size < buffer.size {
      spec earlier = @progress([])
      proof progress.can_be_joined(earlier, Progress { text: buffer[..end] }, input[at..])
      taken = strip_blocks(edit buffer, at, end)
      @add(taken)
      at += taken.size
      end += taken.text_size
      proof progress.can_be_joined(earlier, taken.progress(buffer[..end]), input[at..])
      if taken.size < short_run { crowded_until = at + crowded_stretch }
    }

    // Take one run, however long, and give the bytes after it to the state machine.
    prove buffer[at..] == input[at..] and @progress(buffer[..end]).after(input[at..]) == goal
    spec text = buffer[..end]
    size = @skip_run(buffer[at..], proof_only(text))
    if @mode is :text {
      buffer.copy_items(at, end, size)
      end += size
    }

    at += size
    while at < buffer.size {
      invariant margin <= at <= buffer.size and @position == old @position + at - margin
      invariant end + Int(@mode is :introduced) <= at - margin + 1
      invariant buffer[at..] == input[at..] and @progress(buffer[..end]).after(input[at..]) == goal

      spec before = @progress(buffer[..end])
      byte = buffer[at]
      at += 1
      kept = @advance(byte)
      if kept is :introducer_and_byte {
        buffer[end] = introducer
        end += 1
      }

      if kept is not :nothing {
        buffer[end] = byte
        end += 1
      }

      prove buffer[..end] == before.step(byte).text
      prove @progress(buffer[..end]) == before.step(byte)
      if not @is_quicker_bytewise(at < crowded_until) { break }
    }
  }

  end
}
