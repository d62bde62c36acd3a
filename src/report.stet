// What the command says on standard error once it has read a capture, and its exit code.
import io
import ./capture_spec
import ./machine { Class }
import ./output { WriteFailure }
import ./stripper { Stripper }

// The report that a capture should get, in terms of its bytes alone.
pub spec fn report_on(bytes: [u8], with_counts: Bool) -> [u8] {
  (if with_counts { counts_in(bytes) } else { [] }) + broken_in(bytes) + cut_off_in(bytes)
}

pub spec fn is_damaged(bytes: [u8]) -> Bool {
  capture_spec.count_of(bytes, :broken) > 0 or capture_spec.mode_after(:text, bytes) is not :text
}

spec fn counts_in(bytes: [u8]) -> [u8] {
  count_line("cursor", capture_spec.count_of(bytes, :removed(:cursor)))
    + count_line("colour", capture_spec.count_of(bytes, :removed(:colour)))
    + count_line("title", capture_spec.count_of(bytes, :removed(:title)))
    + count_line("blob", capture_spec.count_of(bytes, :removed(:blob)))
    + count_line("other", capture_spec.count_of(bytes, :removed(:other)))
}

spec fn count_line(name: [u8], count: Int) -> [u8] { name + " " + signed_decimal(count) + "\n" }

spec fn broken_in(bytes: [u8]) -> [u8] {
  count = capture_spec.count_of(bytes, :broken)
  if count == 0 { return [] }
  "seqstrip: dropped "
    + decimal_with_commas(count)
    + (if count == 1 { " broken sequence" } else { " broken sequences" })
    + ", the first at offset "
    + signed_decimal(capture_spec.first_broken(bytes))
    + "\n"
}

spec fn cut_off_in(bytes: [u8]) -> [u8] {
  if capture_spec.mode_after(:text, bytes) is :text { return [] }
  offset = capture_spec.latest_start(bytes)
  "seqstrip: dropped a sequence cut off at the end: "
    + decimal_with_commas(bytes.size - offset)
    + (if bytes.size - offset == 1 { " byte" } else { " bytes" })
    + " from offset "
    + signed_decimal(offset)
    + "\n"
}

fn counts(stripper: Stripper) -> Text {
  claim every bytes: List<u8> {
    if stripper.has_read(bytes) { result == counts_in(bytes) }
  }

  var lines = ""
  for class in Class.all { lines.add("{class.name} {stripper.removed(class)}\n") }
  lines
}

fn broken(stripper: Stripper) -> Text {
  claim every bytes: List<u8> {
    if stripper.has_read(bytes) { result == broken_in(bytes) }
  }

  offset = stripper.first_broken_at else return ""
  sequences = stripper.broken.with_noun("broken sequence", "broken sequences")
  "seqstrip: dropped {sequences}, the first at offset {offset}\n"
}

fn cut_off(stripper: Stripper) -> Text {
  claim every bytes: List<u8> {
    if stripper.has_read(bytes) { result == cut_off_in(bytes) }
  }

  offset = stripper.cut_off_at() else return ""
  size = (stripper.position - offset).with_noun("byte", "bytes")
  "seqstrip: dropped a sequence cut off at the end: {size} from offset {offset}\n"
}

spec fn said() -> [u8] { Stderr.write.calls.flat_map(call => call.args.bytes) }

// True if standard error has taken all that it was given.
pub spec fn is_delivered() -> Bool {
  every Stderr.write(_) returned outcome { outcome is :done }
}

// Prints the report, and returns the exit code.
pub fn print(stripper: Stripper, with_counts: Bool) -> u8 {
  claim every bytes: List<u8> {
    if succeeds and stripper.has_read(bytes) {
      said() == report_on(bytes, with_counts) and result == Int(is_damaged(bytes))
    }
  }

  // It fails if the report couldn't be written, and for no other reason.
  claim succeeds == is_delivered()

  // Nothing is dropped in silence, and there's no complaint about a capture that exits with 0.
  claim if succeeds {
    result <= 1 and if not with_counts { said().is_empty() == (result == 0) }
  }

  damage = broken(stripper) + cut_off(stripper)
  report = (if with_counts { counts(stripper) } else { "" }) + damage

  if not report.is_empty() and Stderr.write(report) is :failed(reason) {
    fail WriteFailure { error: io.Error { path: "standard error", reason } }
  }

  if damage.is_empty() { 0 } else { 1 }
}
