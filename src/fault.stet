// Judges, once reading has ended, whether what was read may pass for the capture.
import io
import ./capture_file { CaptureFile }
import ./outcome { Outcome }

// Why what was read mustn't pass for the capture. It can be for both reasons.
pub data Fault { read_failure: io.Error? = none, has_changed: Bool = false }

// Returns none if every read succeeded, and the capture hasn't changed.
pub fn fault_in(outcome: Outcome, opened: CaptureFile?) -> Fault? {
  claim (result is none)
    == (outcome.read_failure is none and (opened is none or CaptureFile.has_changed returned false))
  claim (result is some(fault) and fault.has_changed) == (CaptureFile.has_changed returned true)
  claim before CaptureFile.has_changed(asked) { opened is some(found) and identical(asked, found) }

  read_failure = outcome.read_failure
  has_changed = (opened is some(found) and found.has_changed()) catch e {
    return Fault { read_failure: read_failure else e }
  }

  // That a read found the file shorter adds nothing to the change.
  if has_changed and read_failure is some(e) and capture_file.is_found_shorter(e) {
    return Fault { has_changed }
  }

  if has_changed or read_failure is not none { Fault { read_failure, has_changed } } else { none }
}
