// What the state machine makes of a whole capture, with no chunks. Claims are stated in these
// terms.
part guarantees

import ./machine { Class, Ending, Mode, introducer }

pub spec fn mode_after(mode: Mode, bytes: [u8]) -> Mode {
  last = bytes.last() else return mode
  machine.step(mode_after(mode, bytes[..bytes.size - 1]), last).mode
}

pub spec fn text_from(mode: Mode, bytes: [u8]) -> [u8] {
  last = bytes.last() else return []
  before = bytes[..bytes.size - 1]
  text_from(mode, before) + match machine.step(mode_after(mode, before), last).kept {
    :nothing => []
    :byte => [last]
    :introducer_and_byte => [introducer, last]
  }
}

pub spec fn text_of(capture: [u8]) -> [u8] { text_from(:text, capture) }

// How many of the capture's sequences end in this way.
pub spec fn count_of(capture: [u8], ending: Ending) -> Int {
  claim 0 <= result <= capture.size

  last = capture.last() else return 0
  before = capture[..capture.size - 1]
  count_of(before, ending) + Int(machine.step(mode_after(:text, before), last).ending == ending)
}

// The offset of the latest introducer that isn't in a payload, or 0 if there's none.
pub spec fn latest_start(capture: [u8]) -> Int {
  if capture.is_empty() { return 0 }
  before = capture[..capture.size - 1]
  if mode_after(:text, capture) is :introduced { before.size } else { latest_start(before) }
}

// The offset of the first broken sequence, if the capture has one.
pub spec fn first_broken(capture: [u8]) -> Int {
  if capture.is_empty() { return 0 }
  before = capture[..capture.size - 1]
  if count_of(before, :broken) > 0 { first_broken(before) } else { latest_start(before) }
}

// True if these bytes, read in this mode, are all text, all parameters or all short of a payload's
// end.
pub spec fn is_run(mode: Mode, bytes: [u8]) -> Bool {
  match mode {
    :text => every byte in bytes { byte != introducer }
    :parameters(_) => every byte in bytes { machine.is_parameter(byte) }
    :payload(remaining) => bytes.size < remaining
    :introduced | :blob | :length(_) => bytes.is_empty()
  }
}

// The mode is all that has to be carried from one chunk to the next.
pub proof fn splitting_changes_nothing(mode: Mode, first: [u8], second: [u8]) {
  claim mode_after(mode, first + second) == mode_after(mode_after(mode, first), second)
  claim text_from(mode, first + second)
    == text_from(mode, first) + text_from(mode_after(mode, first), second)

  if not second.is_empty() {
    splitting_changes_nothing(mode, first, second[..second.size - 1])
  }
}
