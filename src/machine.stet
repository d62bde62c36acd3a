// The escape family, as a state machine that reads one byte at a time. This is the definition of
// what gets stripped. A sequence is one of these:
//
//   ESC  class letter  parameters  BEL
//   ESC  B  length in decimal  :  that many bytes of payload

pub const introducer: u8 = 0x1b
pub const terminator: u8 = 0x07

const max_length = 999_999_999_999_999_999

pub type Length = Int where 0 <= it <= max_length
pub type Remaining = Int where 1 <= it <= max_length

pub type Class = cursor | colour | title | blob | other

// Where the machine is, between two bytes.
pub type Mode =
  | text                // outside any sequence
  | introduced          // just after an introducer
  | parameters(Class)   // after a class letter
  | blob                // after a blob's letter
  | length(Length)      // after the digits of this number
  | payload(Remaining)  // with this many bytes of a payload to come

// How a sequence ended. A broken one met a byte that can't continue it.
pub type Ending = removed(Class) | broken

// What a step adds to the output. An introducer is held back until the byte after it shows that it
// doesn't start a sequence.
pub type Kept = nothing | byte | introducer_and_byte

pub data Step { mode: Mode, kept: Kept = :nothing, ending: Ending? = none }

pub table class_of(letter: u8) -> Class {
  'M'  => :cursor
  'C'  => :colour
  'T'  => :title
  'B'  => :blob
  else => :other
}

// Leaving out line breaks means that a lost terminator can't swallow the lines after it.
pub fn is_parameter(byte: u8) -> Bool {
  byte != introducer and byte != terminator and byte != '\n' and byte != '\r'
}

fn step_in_text(byte: u8) -> Step {
  if byte == introducer { Step { mode: :introduced } } else { Step { mode: :text, kept: :byte } }
}

fn step_to_parameters(class: Class) -> Step {
  Step { mode: if class is :blob { :blob } else { :parameters(class) } }
}

fn step_to_payload(remaining: Length) -> Step {
  if remaining == 0 { return Step { mode: :text, ending: :removed(:blob) } }
  Step { mode: :payload(remaining) }
}

pub inline fn step(mode: Mode, byte: u8) -> Step {
  match mode {
    :text => step_in_text(byte)

    :introduced if byte.is_letter() => step_to_parameters(class_of(byte))
    :introduced if byte != introducer => Step { mode: :text, kept: :introducer_and_byte }

    :parameters(_) if is_parameter(byte) => Step { mode }
    :parameters(class) if byte == terminator => Step { mode: :text, ending: :removed(class) }

    :blob if byte.is_digit() => Step { mode: :length(byte - '0') }
    :length(so_far) if byte.is_digit() and so_far <= max_length / 10 => Step {
      mode: :length(so_far * 10 + (byte - '0')),
    }
    :length(length) if byte == ':' => step_to_payload(length)
    :payload(remaining) => step_to_payload(remaining - 1)

    // The byte that breaks a sequence isn't part of it, so it's read as if it followed text.
    else => Step { ..step_in_text(byte), ending: :broken }
  }
}
