// Ends a run with its report, its last messages and its exit code. The codes 0 and 1 are the
// report's, and the others are here.
import io
import ./capture_file { CaptureFile }
import ./fault { Fault, fault_in }
import ./outcome { Outcome }
import ./output { WriteFailure }
import ./report

// The capture couldn't be read, changed, or is also an output.
pub const bad_capture: u8 = 2

const lost_output: u8 = 3

// The reader has had all that it wants, as with `| head`.
const closed_output: u8 = 141

pub fn after_fault(fault: Fault) -> u8 {
  if fault.read_failure is some(e) { Log.line("seqstrip: {e}") }
  if fault.has_changed { Log.line("seqstrip: the capture changed while it was read") }
  bad_capture
}

pub fn after_write_failure(failure: WriteFailure) -> u8 {
  if failure.error.reason is :closed { return closed_output }
  io.report(lost_output, "seqstrip: the output is incomplete: {failure.error}")
}

// Reports what was read, and then any fault in it. Returns the exit code.
pub fn conclude(outcome: Outcome, opened: CaptureFile?, with_counts: Bool) -> u8 {
  claim never uses Stderr except [report.print]

  // What was read is reported, even if a read then failed or the capture changed.
  claim report.print.calls.size
    == Int(outcome.read_failure is none or outcome.stripper.position > 0)
  claim before report.print(stripper, counts) {
    stripper == outcome.stripper and counts == with_counts
  }

  claim fails == (report.print failed _)
  claim if fails { fails WriteFailure }

  // A fault takes the place of the report's exit code, and nothing else does.
  claim if succeeds { (result != 2) == (fault_in returned none) }
  claim if succeeds and result != 2 { report.print returned result }

  // Only a run that fails or exits with 2 can have lost any of its report, or of its capture.
  claim if succeeds and result != 2 { report.is_delivered() and outcome.read_failure is none }
  claim if succeeds and result != 2 and opened is some(found) {
    any CaptureFile.has_changed(asked) returned false { identical(asked, found) }
  }

  fault = fault_in(outcome, opened) else return report.print(outcome.stripper, with_counts)

  // If not one byte could be read, there's only the message.
  if outcome.read_failure is none or outcome.stripper.position > 0 {
    _ = report.print(outcome.stripper, with_counts)
  }

  after_fault(fault)
}
