// Times bulk copying against the bytewise loop, on large captures of several kinds.
import random
import extra/timing
import ./sessions
import /src/stripper { Stripper }

const capture_size = 64 << 20
const chunk_size = 64 << 10  // The most that the command gets from one read of a pipe.

// A capture alternates runs of text with one sequence. A run has up to `longest_run` bytes.
table Kind | longest_run: Int | sequence: Str {
  plain    | 4000             | ""
  shell    | 400              | "\x1bTuser@host: ~/project\x07"
  coloured | 40               | "\x1bC1;32\x07"
  redrawn  | 4                | "\x1bM12;40\x07"
  blobs    | 400              | "\x1bB4000:"
  stray    | 0                | "\x1b["
}

const line = "-rw-r--r-- 1 ann staff 20480 Jan  7 10:14 the quick brown fox.txt\r\n"

fn make_capture(kind: Kind) -> List<u8> {
  filler = line.repeat(100)
  var rng = random.new(1), capture = List<u8>()
  while capture.size < capture_size {
    capture.extend(filler.bytes[..rng.below(kind.longest_run + 1)])
    capture.extend(kind.sequence)
    if kind is :blobs { capture.extend(filler.bytes[..4000]) }
  }

  capture
}

fn make_sessions() -> List<u8> {
  var rng = random.new(1), capture = List<u8>()
  while capture.size < capture_size {
    kind = sessions.any_kind(edit rng)
    sessions.add_stretch(edit rng, kind, edit capture)
  }

  capture
}

// Feeds the capture a chunk at a time, reusing one buffer. Returns the size of all the text, and
// the last chunk's text, so that the copying can't be optimized away.
fn strip(capture: [u8], feed: fn(edit Stripper, [u8], edit List<u8>)) -> (Int, List<u8>) {
  var stripper = Stripper(), text = List<u8>(), total = 0
  for chunk in capture.chunks(chunk_size) {
    text.clear()
    feed(edit stripper, chunk, edit text)
    total += text.size
  }

  (total, text)
}

fn compare(name: Str, take input: List<u8>) {
  captures = timing.inputs_with_size([input], "B", capture => capture.size)
  report = timing.run(timing.Options { time_per_case: 2s, rounds: 10 }, (edit bench) => {
    bench.time(
      "bytewise",
      captures,
      capture => strip(
        capture,
        (edit stripper, chunk, edit text) => stripper.feed_bytewise(chunk, edit text),
      ),
    )
    bench.time("bulk", captures, capture => strip(capture, (edit stripper, chunk, edit text) => {
      if not stripper.has_room(chunk, text) { panic("no capture has 64 PiB") }
      stripper.feed(chunk, edit text)
    }))
  })

  Console.print("{name}\n{report.comparison_text("bytewise")}")
}

fn main() {
  compare("sessions", make_sessions())
  for kind in Kind.all { compare(kind.name, make_capture(kind)) }
}
