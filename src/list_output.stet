// Prints a capture's list, for `--list`. It's made on one core, however large the capture is.
import io
import system
import ./capture_file { CaptureFile, is_capture }
import ./list_spec
import ./lister { Lister }
import ./outcome { Outcome, is_outcome_of, is_read_failure, read_part }
import ./output { WriteFailure }
import ./pieces_spec
import ./rows { Kind }

// True if all that's been printed is the list of what was read of `contents`.
spec fn has_listed(outcome: Outcome, contents: [u8], kinds: [Kind]) -> Bool {
  is_outcome_of(outcome, contents)
    and io.printed() == list_spec.of(pieces_spec.all_in(read_part(outcome, contents)), kinds)
}

// Prints the rows of each chunk as soon as it's read, until the input ends or a read fails.
fn print_rows_as_read(edit input: io.Reader, kinds: [Kind]) -> Outcome {
  proved require input.position() == 0 and input.end == system.no_limit
  proved require input.buffered().is_empty()

  spec name = (old input).name
  claim every contents: List<u8> {
    if succeeds and io.holds(name, contents) { has_listed(result, contents, kinds) }
  }

  // No byte before a failed read is left out.
  claim if succeeds {
    result.stripper.position == input.position() and input.buffered().is_empty()
  }

  claim if succeeds { is_read_failure(result.read_failure) }
  claim if fails { (fails WriteFailure) and io.write_stdout failed _ }

  var lister = Lister(kinds), out = ""
  loop {
    invariant input.name == name and input.end == system.no_limit and input.buffered().is_empty()
    invariant lister.kinds == kinds and lister.is_in_step() and io.printed() == lister.listed()
    invariant lister.seen.size == input.position()
    invariant every contents: List<u8> {
      if io.holds(name, contents) { lister.seen.is_prefix_of(contents) }
    }

    size = input.fill(1) catch e { return print_cut_row(lister, e) }
    if size == 0 { return print_cut_row(lister, none) }

    out.clear()
    lister.feed(input.buffered(), edit out)
    input.skip(size)
    output.write(out)
  }
}

// Prints the row of any sequence that's cut off where reading ended.
fn print_cut_row(lister: Lister, read_failure: io.Error?) -> Outcome {
  proved require lister.is_in_step()

  var out = ""
  lister.finish(edit out)
  output.write(out)
  Outcome { stripper: lister.stripper, read_failure }
}

// Prints the list of the file that was opened, or else of standard input.
pub fn print_whole_list(opened: CaptureFile?, kinds: [Kind]) -> Outcome {
  claim never uses files except [files.read]
  claim if fails { print_rows_as_read failed _ }
  claim if succeeds { print_rows_as_read returned result }
  claim every contents: List<u8> {
    if succeeds and is_capture(opened, contents) { has_listed(result, contents, kinds) }
  }

  var input = if opened is some(found) { found.file.reader() } else { io.stdin() }
  print_rows_as_read(edit input, kinds)
}
