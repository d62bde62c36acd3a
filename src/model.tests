// A second reading of README.md's format, for tests to compare with. It parses a whole capture a
// sequence at a time, and shares no code with the state machine.
import random
import ./machine { Class }
import ./stripper { Stripper }

pub data Stripped {
  text: List<u8> = [],
  removed: List<Int> = [0, 0, 0, 0, 0],  // cursor, colour, title, blob and other
  broken_at: List<Int> = [],
  cut_off_at: Int? = none,
}

// Each size counts from the introducer.
type Sequence = whole(size: Int) | broken(size: Int) | cut_off

fn parse_with_parameters(bytes: [u8]) -> Sequence {
  end = 2 + (bytes[2..].find_where(byte => "\x07\x1b\r\n".bytes.has(byte)) else return :cut_off)
  if bytes[end] == 0x07 { :whole(end + 1) } else { :broken(end) }
}

fn parse_blob(bytes: [u8]) -> Sequence {
  var end = 2
  while end < bytes.size and bytes[end] == '0' { end += 1 }
  limit = min(end + 18, bytes.size)
  while end < limit and bytes[end].is_digit() { end += 1 }

  if end == bytes.size { return :cut_off }
  if end == 2 or bytes[end] != ':' { return :broken(end) }
  size = end + 1 + (bytes[2..end].to_int() else panic("18 digits fit in an Int"))
  if size > bytes.size { :cut_off } else { :whole(size) }
}

// Returns none if the bytes start with text.
fn parse(bytes: [u8]) -> Sequence? {
  match bytes {
    [0x1b] => :cut_off
    [0x1b, 0x1b, ..] => :broken(1)
    [0x1b, 'B', ..] => parse_blob(bytes)
    [0x1b, 'a'..='z' | 'A'..='Z', ..] => parse_with_parameters(bytes)
    else => none
  }
}

pub fn strip(capture: [u8]) -> Stripped {
  var stripped = Stripped {}, at = 0
  while at < capture.size {
    match parse(capture[at..]) {
      none => {
        stripped.text.push(capture[at])
        at += 1
      }
      some(:whole(size)) => {
        stripped.removed["MCTB".find(capture[at + 1]) else 4] += 1
        at += size
      }
      some(:broken(size)) => {
        stripped.broken_at.push(at)
        at += size
      }
      some(:cut_off) => return Stripped { ..stripped, cut_off_at: at }
    }
  }

  stripped
}

// Returns what `--drop-nul` should print for this text. It drops every NUL, and then puts one back
// wherever the parser finds that a sequence has been made.
pub fn without_padding(text: [u8]) -> List<u8> {
  rest = text.filter(byte => byte != 0)
  var out = List<u8>()
  for at, byte in rest {
    out.push(byte)
    if parse(rest[at..]) is not none { out.push(0) }
  }

  out
}

// Returns what `--list` should print, for the kinds with these names.
pub fn list(capture: [u8], kinds: [Str]) -> Text {
  var listing = "", at = 0, line = 1, column = 1
  while at < capture.size {
    sequence = parse(capture[at..]) else {
      if capture[at] == '\n' { (line, column) = (line + 1, 1) } else { column += 1 }
      at += 1
      continue
    }

    (kind, size, content) = describe(capture[at..], sequence)
    if kinds.has(kind) {
      listing.add("{at}\t{size}\t{line}\t{column}\t{kind}\t{show(content)}\n")
    }

    at += size
  }

  listing
}

// Returns the kind, the size and the content of the sequence that `bytes` starts with.
fn describe(bytes: [u8], sequence: Sequence) -> (Str, Int, [u8]) {
  match sequence {
    :cut_off => ("cut", bytes.size, bytes[1..])
    :broken(size) => ("broken", size, bytes[1..size])
    :whole(size) => match bytes[1] {
      'M' => ("cursor", size, bytes[2..size - 1])
      'C' => ("colour", size, bytes[2..size - 1])
      'T' => ("title", size, bytes[2..size - 1])
      'B' => ("blob", size, bytes[bytes.find_or_end(':') + 1..size])
      else => ("other", size, bytes[1..size - 1])
    }
  }
}

fn show(content: [u8]) -> Text {
  shown = content.first_items(200).map(byte => match byte {
    0x5c => "\\\\"
    0x20..=0x7e => "{Char(byte)}"
    else => "\\x{Int(byte).hex(2)}"
  })

  shown.join("") + if content.size > 200 { "\\..." } else { "" }
}

// Compares a Stripper that has read the capture, and the text that it gave, with the model.
pub fn expect_stripped(capture: [u8], stripper: Stripper, text: [u8]) {
  expect text == strip(capture).text
  expect_counts_and_offsets(capture, stripper)
}

// The same, where no text was made.
pub fn expect_counts_and_offsets(capture: [u8], stripper: Stripper) {
  expected = strip(capture)
  expect Class.all.map(class => Int(stripper.removed(class))) == expected.removed
  expect stripper.broken == expected.broken_at.size
  expect stripper.first_broken_at == expected.broken_at.first()
  expect stripper.cut_off_at() == expected.cut_off_at
}

// Random bytes seldom make a sequence, so generated captures are made of these.
pub type Ingredient =
  | fragment(Fragment)
  | byte(u8)
  | run(size: u8)
  | sequence(letter: u8, parameters: u8)
  | blob(payload: List<u8>)

pub table Fragment | text: Str {
  introducer       | "\x1b"
  terminator       | "\x07"
  line_feed        | "\n"
  carriage_return  | "\r"
  colour           | "\x1bC"
  blob             | "\x1bB"
  zero             | "0"
  three            | "3"
  colon            | ":"
  seventeen_digits | "99999999999999999"
}

pub fn capture_of(ingredients: [Ingredient]) -> List<u8> {
  ingredients.flat_map(ingredient => match ingredient {
    :fragment(fragment) => copy fragment.text.bytes
    :byte(byte) => [byte]
    :run(size) => List.filled_by(size, i => u8(' ' + i % 200))
    :sequence(letter, parameters) =>
      concat(["\x1b", ["MCTmZ"[letter % 5]], ";".repeat(parameters), "\x07"])
    :blob(payload) => concat(["\x1bB{payload.size}:", payload])
  })
}

// Returns a capture of about this size that's mostly short, whole sequences, as real ones are. Its
// blobs hold captures too, which is the hardest thing for them to hold.
pub fn session(seed: u32, size: Int) -> List<u8> {
  var rng = random.new(seed), capture = List<u8>()
  while capture.size < size {
    capture.extend(capture_of([
      match rng.below(100) {
        0 => :blob(session(u32(rng.below(1000)), rng.below(size / 3 + 1)))
        1 => :fragment(Fragment.all[rng.below(Fragment.all.size)])
        2 => :byte(u8(rng.below(256)))
        3 => :sequence(u8(rng.below(5)), u8(rng.below(256)))
        4..=9 => :fragment(:line_feed)
        10..=49 => :run(u8(rng.below(20)))
        else => :sequence(u8(rng.below(2)), u8(rng.below(8)))
      },
    ]))
  }

  capture
}

// Returns a session with padding in its text and its sequences, and after stray introducers.
pub fn padded_session(seed: u32, size: Int) -> List<u8> {
  var rng = random.new(seed), capture = List<u8>()
  for byte in session(seed, size) {
    capture.push(byte)
    if rng.below(100) == 0 { capture.push(0x1b) }
    if rng.below(10) == 0 { capture.grow_by(1 + rng.below(3), 0) }
  }

  capture
}
