// The pieces that the state machine removes from a whole capture, with no chunks. The list's claims
// are stated in these terms.
import ./capture_spec { latest_start, mode_after, text_of }
import ./machine
import ./rows { Kind }

pub spec data Piece { offset: Int, bytes: List<u8>, kind: Kind, text_before: List<u8> }

// The bytes of the sequence that the capture ends in, which are empty if it ends outside any.
pub spec fn unfinished(input: [u8]) -> [u8] {
  claim result.size <= input.size

  last = input.last() else return []
  match mode_after(:text, input) {
    :text => []
    :introduced => [last]
    else => unfinished(input[..input.size - 1]) + [last]
  }
}

// The piece that's made of the sequence which `before` ends in, and then of `more`.
pub spec fn piece_at(before: [u8], more: [u8], kind: Kind) -> Piece {
  Piece {
    offset: before.size - unfinished(before).size,
    bytes: unfinished(before) + more,
    kind,
    text_before: text_of(before),
  }
}

// The piece that this byte ends, if there's one.
pub spec fn ended_by(before: [u8], byte: u8) -> [Piece] {
  match machine.step(mode_after(:text, before), byte).ending {
    none => []
    some(:removed(class)) => [piece_at(before, [byte], rows.kind_of(class))]
    some(:broken) => [piece_at(before, [], :broken)]
  }
}

pub spec fn ended_in(input: [u8]) -> [Piece] {
  last = input.last() else return []
  before = input[..input.size - 1]
  ended_in(before) + ended_by(before, last)
}

pub spec fn cut_off_in(input: [u8]) -> [Piece] {
  if mode_after(:text, input) is :text { [] } else { [piece_at(input, [], :cut)] }
}

pub spec fn all_in(input: [u8]) -> [Piece] { ended_in(input) + cut_off_in(input) }

// What users rely on.

// The list agrees with the report.
pub proof fn are_counted(input: [u8]) {
  claim count(all_in(input), :cursor) == capture_spec.count_of(input, :removed(:cursor))
  claim count(all_in(input), :colour) == capture_spec.count_of(input, :removed(:colour))
  claim count(all_in(input), :title) == capture_spec.count_of(input, :removed(:title))
  claim count(all_in(input), :blob) == capture_spec.count_of(input, :removed(:blob))
  claim count(all_in(input), :other) == capture_spec.count_of(input, :removed(:other))
  claim count(all_in(input), :broken) == capture_spec.count_of(input, :broken)
  claim count(all_in(input), :cut) == Int(mode_after(:text, input) is not :text)

  if not input.is_empty() { are_counted(input[..input.size - 1]) }
}

spec fn count(pieces: [Piece], kind: Kind) -> Int { pieces.count(piece => piece.kind == kind) }

spec fn Piece.end(self) -> Int { @offset + @bytes.size }

// Each piece is a stretch of the capture that starts with an introducer, and stands after the text
// of all that's before it.
spec fn Piece.is_in(self, input: [u8]) -> Bool {
  0 <= @offset < @end() <= input.size
    and @bytes == input[@offset..@end()]
    and @bytes[0] == 0x1b
    and @text_before == text_of(input[..@offset])
}

// What's left of the capture once these stretches are cut out of it. It's none unless they lie
// within it, in order, and don't overlap.
spec fn without(input: [u8], pieces: [Piece]) -> List<u8>? {
  last = pieces.last() else return some(input)
  if not 0 <= last.offset < last.end() <= input.size { return none }
  earlier = without(input[..last.offset], pieces[..pieces.size - 1]) else return none
  some(earlier + input[last.end()..])
}

// Every removed byte is accounted for, exactly once.
pub proof fn account_for_all(input: [u8]) {
  claim without(input, all_in(input)) == some(text_of(input))

  ended_ones_account(input)
}

pub proof fn are_in_the_capture(input: [u8]) {
  claim every piece in all_in(input) { piece.is_in(input) }

  if not input.is_empty() { are_in_the_capture(input[..input.size - 1]) }
}

// The rest are lemmas.

// The unfinished sequence is the capture's end, has added no text, and has the shape of its mode.
pub proof fn unfinished_is_last(input: [u8]) {
  spec part = unfinished(input)
  spec start = input.size - part.size
  claim input == input[..start] + part
  claim text_of(input) == text_of(input[..start])
  claim if mode_after(:text, input) is not :text {
    part.first() == 0x1b and start == latest_start(input)
  }

  claim match mode_after(:text, input) {
    :text => part.is_empty()
    :introduced => part.size == 1
    :parameters(class) => part.size >= 2 and class is not :blob
    :blob | :length(_) => not part.has(':')
    :payload(_) => part.has(':')
  }

  if not input.is_empty() { unfinished_is_last(input[..input.size - 1]) }
}

// A run ends no piece. It goes into the text, or else into the unfinished piece.
pub proof fn run_ends_none(before: [u8], run: [u8]) {
  spec mode = mode_after(:text, before)

  require capture_spec.is_run(mode, run)

  claim ended_in(before + run) == ended_in(before)
  claim text_of(before + run) == text_of(before) + if mode is :text { run } else { [] }
  claim unfinished(before + run) == unfinished(before) + if mode is :text { [] } else { run }
  claim if mode is :payload(remaining) {
    mode_after(:text, before + run) is :payload(left) and left == remaining - run.size
  } else {
    mode_after(:text, before + run) == mode
  }

  if not run.is_empty() { run_ends_none(before, run[..run.size - 1]) }
}

proof fn ended_ones_account(input: [u8]) {
  claim without(input[..input.size - unfinished(input).size], ended_in(input))
    == some(text_of(input))

  if input.last() is some(last) {
    spec before = input[..input.size - 1]
    spec start = before.size - unfinished(before).size
    ended_ones_account(before)
    unfinished_is_last(before)
    spec end = input.size - unfinished(input).size
    text_follows(input[..start], input[start..end], ended_in(before))
  }
}

proof fn text_follows(input: [u8], text: [u8], pieces: [Piece]) {
  claim if without(input, pieces) is some(left) {
    without(input + text, pieces) == some(left + text)
  }
}
