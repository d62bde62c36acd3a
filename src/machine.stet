// The escape family, as a state machine that reads one byte at a time. This is the definition of
// what gets stripped. A sequence is:
//
//   ESC  class letter  parameters  BEL

pub const introducer: u8 = 0x1b
pub const terminator: u8 = 0x07

pub type Class = cursor | colour | title | other

// Where the machine is, between two bytes.
pub type Mode =
  | text               // outside any sequence
  | introduced         // just after an introducer
  | parameters(Class)  // after a class letter

// How a sequence ended. A broken one met a byte that can't continue it.
pub type Ending = removed(Class) | broken

// What a step adds to the output. An introducer is held back until the byte after it shows that it
// doesn't start a sequence.
pub type Kept = nothing | byte | introducer_and_byte

pub data Step { mode: Mode, kept: Kept = :nothing, ending: Ending? = none }

table class_of(letter: u8) -> Class {
  'M'  => :cursor
  'C'  => :colour
  'T'  => :title
  else => :other
}

// Leaving out line breaks means that a lost terminator can't swallow the lines after it.
fn is_parameter(byte: u8) -> Bool {
  byte != introducer and byte != terminator and byte != '\n' and byte != '\r'
}

fn step_in_text(byte: u8) -> Step {
  if byte == introducer { Step { mode: :introduced } } else { Step { mode: :text, kept: :byte } }
}

pub fn step(mode: Mode, byte: u8) -> Step {
  match mode {
    :text => step_in_text(byte)

    :introduced if byte.is_letter() => Step { mode: :parameters(class_of(byte)) }
    :introduced if byte != introducer => Step { mode: :text, kept: :introducer_and_byte }

    :parameters(_) if is_parameter(byte) => Step { mode }
    :parameters(class) if byte == terminator => Step { mode: :text, ending: :removed(class) }

    // The byte that breaks a sequence isn't part of it, so it's read as if it followed text.
    else => Step { ..step_in_text(byte), ending: :broken }
  }
}
