// Strips a chunk before the chunks ahead of it, so that several cores can work on one capture.
//
// After a line break or a terminator, the machine is outside any sequence, unless that byte was in
// a payload. So most of a chunk can be stripped on the guess that it wasn't. The guess is checked
// when the chunk's turn comes, and a wrong one only costs time.
part of stripper

// A payload of arbitrary bytes seldom goes this far without one that text doesn't have.
const sample_size = 256

const boundaries = ascii_set("\x07\r\n")

// A chunk is stripped in two parts, and each needs a margin before it.
pub const guess_margin = 2 * margin

// The buffer holds a margin and the chunk's head, which hasn't been stripped, up to `head_end`.
// After that comes the text of the rest, as it would be if the head ended outside any sequence.
pub type Guess {
  head_end: Size,
  rest: Stripper,
  text_size: Size,
  pub readonly chunk: ProofOnly<List<u8>>,
} where head_end >= margin

// True if the buffer is still as this guess left it.
pub spec fn Guess.is_in(self, buffer: [u8]) -> Bool {
  head_size = @head_end - margin
  text_end = @head_end + @text_size
  buffer.size == guess_margin + @chunk.size
    and head_size <= @chunk.size
    and text_end <= buffer.size
    and buffer[margin..@head_end] == @chunk[..head_size]
    and @rest.position == @chunk.size - head_size
    and @rest.progress(buffer[@head_end..text_end]) == Progress {}.after(@chunk[head_size..])
}

inline fn looks_like_text(sample: [u8]) -> Bool {
  var has_odd_byte: u8 = 0
  for byte in sample {
    has_odd_byte |= u8(Int((byte < 0x07) | (0x0e <= byte) & (byte < 0x1b)))
  }

  has_odd_byte == 0
}

// Returns an early place that's probably outside any sequence, or else the chunk's end.
simd fn likely_boundary(chunk: [u8]) -> Size {
  claim result <= chunk.size

  var at: Size = 0
  while at + sample_size <= chunk.size {
    is_text = looks_like_text(chunk[at..at + sample_size])
    at += sample_size
    if is_text {
      distance = chunk[at..].find_in(boundaries) else break
      return at + distance + 1
    }
  }

  chunk.size
}

// Strips as much as it can of the chunk `buffer[guess_margin..]`, not knowing what came before it.
// `known_payload` is how many of its first bytes the caller expects to be in a payload.
pub fn Guess.new(edit buffer: [u8], known_payload: Size = 0) -> Guess {
  require buffer.size >= guess_margin + known_payload
  claim result.chunk == (old buffer)[guess_margin..] and result.is_in(buffer)

  spec chunk = buffer[guess_margin..]
  head_size = known_payload + likely_boundary(buffer[guess_margin + known_payload..])
  buffer.copy_items(guess_margin, margin, head_size)

  head_end = margin + head_size
  var rest = Stripper()
  text_size = rest.strip(edit buffer[head_end..])
  Guess { head_end, rest, text_size, chunk: proof_only(chunk) }
}

// Adds what `rest` has read, which follows on from here.
fn Stripper.append(edit self, rest: Stripper) {
  claim @progress([]) == (old self).progress([]).then(rest.progress([]))

  if @position + rest.position > max_position { panic("no capture has 64 PiB") }

  if @first_broken_at is none and rest.first_broken_at is some(offset) {
    @first_broken_at = @position + offset
  }

  @mode = rest.mode
  @sequence_start = @position + rest.sequence_start
  @position += rest.position
  @broken += rest.broken
  for class, count in rest.removed_by_class { @removed_by_class[class] += count }
}

// Reads the capture's next chunk from the buffer that the guess left, and returns where its text
// starts and ends there. If the guess was wrong, this changes only the buffer, and returns none.
// The chunk then has to be fetched again.
pub fn Stripper.settle_guess(edit self, guess: Guess, edit buffer: [u8]) -> (Size, Size)? {
  proved require guess.is_in(buffer)
  claim if result is some((from, to)) { from <= to <= buffer.size }
  claim if result is some((from, to)) { @follows(old self, guess.chunk, buffer[from..to]) }
  claim if result is not none { @position == old @position + guess.chunk.size }
  claim if result is none { self == old self }
  claim buffer.size == old buffer.size

  text_end = Size.of(guess.head_end + guess.text_size) else panic("a guess fits its buffer")
  if text_end > buffer.size { panic("a guess fits its buffer") }

  spec head = guess.chunk[..guess.head_end - margin]
  spec tail = guess.chunk[guess.head_end - margin..]
  var after = self
  head_text_size = after.strip(edit buffer[..guess.head_end])
  spec head_text = buffer[..head_text_size]
  proof progress.can_be_split(@progress([]), head, tail)
  proof progress.can_be_joined(after.progress(head_text), Progress {}, tail)
  if guess.rest.position > 0 {
    if after.mode is not :text { return none }
    after.append(guess.rest)
  }

  self = after
  text_start = guess.head_end - head_text_size
  buffer.copy_items(0, text_start, head_text_size)
  (text_start, text_end)
}

// This is `feed`, by way of a guess. The command makes the same calls, on different cores.
pub fn Stripper.feed_with_guess(
  edit self,
  chunk: [u8],
  edit out: List<u8>,
  known_payload: Size = 0,
) {
  require @has_room(chunk, out)
  claim same as Stripper.feed_bytewise

  var buffer = List<u8>.filled(guess_margin, 0)
  buffer.extend(chunk)
  guess = Guess(edit buffer, min(known_payload, chunk.size))
  proof progress.can_be_joined(Progress { text: out }, @progress([]), chunk)
  match @settle_guess(guess, edit buffer) {
    some((from, to)) => out.extend(buffer[from..to])
    none => @feed(chunk, edit out)
  }
}
