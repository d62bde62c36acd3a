// What came of reading a capture, whether for its text or its list, and on one core or several.
import io
import ./stripper { Stripper }

// A read that fails ends the capture there. So its failure isn't passed up, but comes with the
// Stripper that has read the bytes before it, and has their damage to report.
pub data Outcome { stripper: Stripper, read_failure: io.Error? = none }

// The start of `contents` that has been read.
pub spec fn read_part(outcome: Outcome, contents: [u8]) -> [u8] {
  contents[..min(outcome.stripper.position, contents.size)]
}

// True if the outcome is that of all of `contents`, or of its start if a read failed.
pub spec fn is_outcome_of(outcome: Outcome, contents: [u8]) -> Bool {
  outcome.stripper.has_read(read_part(outcome, contents))
    and outcome.stripper.position <= contents.size
    and (outcome.stripper.position == contents.size or outcome.read_failure is not none)
}

// True if the failure is that of a read, and there's only none if no read failed.
pub spec fn is_read_failure(failure: io.Error?) -> Bool {
  if failure is some(e) { io.Reader.fill failed e } else { not (io.Reader.fill failed _) }
}
