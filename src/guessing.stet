// Strips a chunk before the chunks ahead of it, so that several cores can work on one capture.
//
// After a line break or a terminator, the machine is outside any sequence, unless that byte was in
// a payload. So most of a chunk can be stripped on the guess that it wasn't. The guess is checked
// when the chunk's turn comes, and a wrong one only costs time.
part of stripper

// A payload of arbitrary bytes seldom goes this far without one that text doesn't have.
const sample_size = 256

const boundaries = ascii_set("\x07\r\n")

// What the bytes from `start` on come to, if `start` is outside any sequence. Their text is in the
// output after `start + 1` bytes, which leaves room for the text before it.
pub type Guess { start: Size, rest: Stripper, text_size: Size }

inline fn looks_like_text(sample: [u8]) -> Bool {
  var has_odd_byte: u8 = 0
  for byte in sample {
    has_odd_byte |= u8(Int((byte < 0x07) | (0x0e <= byte) & (byte < 0x1b)))
  }

  has_odd_byte == 0
}

// Returns an early place that's probably outside any sequence, or else the chunk's end.
simd fn likely_boundary(chunk: [u8]) -> Size {
  claim result <= chunk.size

  var at: Size = 0
  while at + sample_size <= chunk.size {
    is_text = looks_like_text(chunk[at..at + sample_size])
    at += sample_size
    if is_text {
      distance = chunk[at..].find_in(boundaries) else break
      return at + distance + 1
    }
  }

  chunk.size
}

// Does as much of `Stripper.strip` as it can without knowing what came before the chunk.
pub fn Guess.new(chunk: [u8], edit out: [u8]) -> Guess {
  require out.size >= chunk.size + 2

  start = likely_boundary(chunk)
  var rest = Stripper()
  text_size = rest.strip(chunk[start..], edit out[start + 1..])
  Guess { start, rest, text_size }
}

// Adds what `rest` has read, which follows on from here.
fn Stripper.append(edit self, rest: Stripper) {
  if @position + rest.position > max_position { panic("no capture has 64 PiB") }

  if @first_broken_at is none and rest.first_broken_at is some(offset) {
    @first_broken_at = @position + offset
  }

  @mode = rest.mode
  @sequence_start = @position + rest.sequence_start
  @position += rest.position
  @broken += rest.broken
  for class, count in rest.removed_by_class { @removed_by_class[class] += count }
}

// Reads the capture's next chunk, and returns where its text starts and ends in `out`. The guess
// has to have been made with the same chunk and `out`.
pub fn Stripper.finish(edit self, guess: Guess, chunk: [u8], edit out: [u8]) -> (Size, Size) {
  require out.size >= chunk.size + 2
  claim result.0 <= result.1 <= out.size

  start = guess.start
  if start > chunk.size or start + guess.text_size > chunk.size + 1 {
    panic("the guess was made with this chunk")
  }

  head_size = @strip(chunk[..start], edit out[..start + 1])
  text_size = if @mode is :text {
    @append(guess.rest)
    guess.text_size
  } else {
    @strip(chunk[start..], edit out[start + 1..])
  }

  from = start + 1 - head_size
  out.copy_items(0, from, head_size)
  (from, start + 1 + text_size)
}

// This is `feed`, by way of a guess.
pub fn Stripper.feed_with_guess(edit self, chunk: [u8], edit out: List<u8>) {
  require @has_room(chunk, out)
  tested claim same as Stripper.feed_bytewise

  var text = List<u8>.filled(chunk.size + 2, 0)
  guess = Guess(chunk, edit text)
  (from, to) = @finish(guess, chunk, edit text)
  out.extend(text[from..to])
}
