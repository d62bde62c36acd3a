// What users rely on, worded from README.md's format. Bytes are spelled out, and none of the
// machine's helpers is used, so that a slip in the machine can't change these too.
part of capture_spec

spec fn is_class_letter(byte: u8) -> Bool { 'a' <= byte <= 'z' or 'A' <= byte <= 'Z' }

// True if the capture ends outside any sequence.
spec fn is_outside(capture: [u8]) -> Bool { mode_after(:text, capture) is :text }

spec fn are_parameters(bytes: [u8]) -> Bool {
  every byte in bytes {
    byte != 0x1b and byte != 0x07 and byte != '\r' and byte != '\n'
  }
}

spec fn is_length(digits: [u8], length: Int) -> Bool {
  not digits.is_empty()
    and (every digit in digits { '0' <= digit <= '9' })
    and decimal_value(digits) == length
    and length < 1_000_000_000_000_000_000
}

spec fn decimal_value(digits: [u8]) -> Int {
  claim result >= 0

  last = digits.last() else return 0
  decimal_value(digits[..digits.size - 1]) * 10 + max(Int(last) - '0', 0)
}

pub proof fn text_is_kept(before: [u8], text: [u8]) {
  require is_outside(before), every byte in text { byte != 0x1b }
  claim text_of(before + text) == text_of(before) + text and is_outside(before + text)

  if not text.is_empty() { text_is_kept(before, text[..text.size - 1]) }
}

pub proof fn stray_introducer_is_text(before: [u8], next: u8) {
  require is_outside(before), next != 0x1b, not is_class_letter(next)
  claim text_of(before + [0x1b] + [next]) == text_of(before) + [0x1b, next]
  claim is_outside(before + [0x1b] + [next])
}

pub proof fn line_break_is_kept(before: [u8], line_break: u8) {
  require line_break == '\n' or line_break == '\r'
  require mode_after(:text, before) is not :payload(_)
  claim text_of(before + [line_break]).size > text_of(before).size
  claim text_of(before + [line_break]).last() == line_break and is_outside(before + [line_break])
}

// Every introducer in the text has a byte after it that starts no sequence.
pub proof fn no_sequence_is_left(capture: [u8]) {
  spec text = text_of(capture)
  claim every i in 0..text.size {
    if text[i] == 0x1b {
      i + 1 < text.size and text[i + 1] != 0x1b and not is_class_letter(text[i + 1])
    }
  }

  if not capture.is_empty() { no_sequence_is_left(capture[..capture.size - 1]) }
}

// True if `part` adds no text, and a capture that ends there is cut off at the start of `part`.
spec fn is_unfinished(before: [u8], part: [u8]) -> Bool {
  text_of(before + part) == text_of(before)
    and not is_outside(before + part)
    and latest_start(before + part) == before.size
    and every ending: Ending { count_of(before + part, ending) == count_of(before, ending) }
}

// True if `sequence` adds no text, and is counted once, under this class.
spec fn is_removed(before: [u8], sequence: [u8], class: Class) -> Bool {
  text_of(before + sequence) == text_of(before)
    and is_outside(before + sequence)
    and every ending: Ending {
      count_of(before + sequence, ending)
        == count_of(before, ending) + Int(ending == :removed(class))
    }
}

spec fn class_named(letter: u8) -> Class {
  match letter {
    'M' => :cursor
    'C' => :colour
    'T' => :title
    else => :other
  }
}

pub proof fn cut_off_introducer_is_dropped(before: [u8]) {
  require is_outside(before)
  claim is_unfinished(before, [0x1b])
}

pub proof fn cut_off_parameters_are_dropped(before: [u8], letter: u8, parameters: [u8]) {
  require is_outside(before), is_class_letter(letter), letter != 'B', are_parameters(parameters)
  claim is_unfinished(before, [0x1b, letter] + parameters)
  claim mode_after(:text, before + ([0x1b, letter] + parameters))
    == :parameters(class_named(letter))

  if parameters.last() is some(last) {
    spec shorter = parameters[..parameters.size - 1]
    cut_off_parameters_are_dropped(before, letter, shorter)
  }
}

pub proof fn sequence_is_removed(before: [u8], letter: u8, parameters: [u8]) {
  require is_outside(before), is_class_letter(letter), letter != 'B', are_parameters(parameters)
  claim is_removed(before, [0x1b, letter] + parameters + [0x07], class_named(letter))

  cut_off_parameters_are_dropped(before, letter, parameters)
}

pub proof fn cut_off_length_is_dropped(before: [u8], digits: [u8], length: Int) {
  require is_outside(before), digits.is_empty() or is_length(digits, length)
  claim is_unfinished(before, [0x1b, 'B'] + digits)
  claim match mode_after(:text, before + ([0x1b, 'B'] + digits)) {
    :blob => digits.is_empty()
    :length(so_far) => not digits.is_empty() and so_far == length
    else => false
  }

  decreases digits.size

  if digits.last() is some(last) {
    spec shorter = digits[..digits.size - 1]
    cut_off_length_is_dropped(before, shorter, decimal_value(shorter))
  }
}

// A blob is removed when it has all of its payload, whatever that holds. Until then it's cut off.
pub proof fn blob_is_removed(before: [u8], digits: [u8], length: Int, payload: [u8]) {
  require is_outside(before), is_length(digits, length), payload.size <= length

  spec blob = [0x1b, 'B'] + digits + [':'] + payload
  claim if payload.size == length {
    is_removed(before, blob, :blob)
  } else {
    is_unfinished(before, blob)
  }

  claim if payload.size < length {
    mode_after(:text, before + blob) is :payload(remaining) and remaining == length - payload.size
  }

  decreases payload.size

  if payload.last() is some(last) {
    spec shorter = payload[..payload.size - 1]
    blob_is_removed(before, digits, length, shorter)
  } else {
    cut_off_length_is_dropped(before, digits, length)
  }
}

// True if the text and the counts are those of a capture that never had `part`, apart from one more
// broken sequence, which starts where `part` does.
spec fn is_broken(before: [u8], part: [u8], rest: [u8]) -> Bool {
  whole = before + part + rest
  without = before + rest
  text_of(whole) == text_of(without)
    and mode_after(:text, whole) == mode_after(:text, without)
    and (every ending: Ending {
      count_of(whole, ending) == count_of(without, ending) + Int(ending == :broken)
    })
    and first_broken(whole)
      == (if count_of(before, :broken) > 0 { first_broken(before) } else { before.size })
    and (is_outside(whole) or latest_start(whole) == latest_start(without) + part.size)
}

pub proof fn doubled_introducer_is_broken(before: [u8], rest: [u8]) {
  require is_outside(before), rest.first() == 0x1b
  claim is_broken(before, [0x1b], rest)

  rest_is_unharmed(before, [0x1b], rest)
}

pub proof fn unterminated_sequence_is_broken(
  before: [u8],
  letter: u8,
  parameters: [u8],
  rest: [u8],
) {
  require is_outside(before), is_class_letter(letter), letter != 'B', are_parameters(parameters)
  require rest.first() is some(0x1b | '\r' | '\n')
  claim is_broken(before, [0x1b, letter] + parameters, rest)

  cut_off_parameters_are_dropped(before, letter, parameters)
  rest_is_unharmed(before, [0x1b, letter] + parameters, rest)
}

// A length is broken by any byte but a digit that it has room for, or a colon after a digit.
pub proof fn bad_length_is_broken(before: [u8], digits: [u8], length: Int, rest: [u8]) {
  require is_outside(before), digits.is_empty() or is_length(digits, length), not rest.is_empty()
  require if '0' <= rest[0] <= '9' {
    not digits.is_empty() and length * 10 + (Int(rest[0]) - '0') >= 1_000_000_000_000_000_000
  } else {
    rest[0] != ':' or digits.is_empty()
  }

  claim is_broken(before, [0x1b, 'B'] + digits, rest)

  cut_off_length_is_dropped(before, digits, length)
  rest_is_unharmed(before, [0x1b, 'B'] + digits, rest)
}

proof fn rest_is_unharmed(before: [u8], part: [u8], rest: [u8]) {
  require is_outside(before), is_unfinished(before, part), not rest.is_empty()
  require machine.step(mode_after(:text, before + part), rest[0]).ending == :broken
  claim is_broken(before, part, rest)
  decreases rest.size

  if rest.size > 1 {
    rest_is_unharmed(before, part, rest[..rest.size - 1])
  } else {
    first_broken_stays(before, part)
  }
}

// The offset that's reported is that of the first broken sequence, whatever follows it.
pub proof fn first_broken_stays(before: [u8], rest: [u8]) {
  claim count_of(before + rest, :broken) >= count_of(before, :broken)
  claim if count_of(before, :broken) > 0 { first_broken(before + rest) == first_broken(before) }

  if not rest.is_empty() { first_broken_stays(before, rest[..rest.size - 1]) }
}
