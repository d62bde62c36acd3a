// Prints a capture's text, and chooses how many cores strip it.
import cores
import io
import ./capture_file { CaptureFile, is_capture }
import ./one_core { has_printed, print_text_as_read }
import ./outcome { Outcome, is_outcome_of, read_part }
import ./printer { Printer }
import ./relay
import ./stripper { Stripper }

// Starting cores takes about as long as stripping this much on one.
pub const large_size = 4 << 20

const file_chunk_size = 256 << 10
pub const pipe_chunk_size = 128 << 10

// More would mostly wait for their turns.
const max_file_cores = 8
const max_pipe_cores = 2

// What's left to do after `print_unless_large`.
type Work = finished(Outcome) | whole_file(read io.File, size: Size) | rest_of_stdin(Stripper)

// Prints the text on one core, unless the capture is large. Standard input has no size, so that's
// printed until it turns out to be.
fn print_unless_large(opened: CaptureFile?, edit printer: Printer) -> Work {
  claim never uses files except [files.read]

  // It turns no capture down.
  claim if fails { print_text_as_read failed _ }

  // A read's failure is passed on, with all that was read before it.
  claim every print_text_as_read(_, _, _) returned outcome {
    if outcome.read_failure is not none {
      succeeds and result is :finished(given) and given == outcome
    }
  }

  claim if succeeds and result is :finished(outcome) { print_text_as_read returned outcome }

  // Whatever sizes the reads have, the text and the counts are those of all that was read.
  claim every contents: List<u8> {
    if succeeds and is_capture(opened, contents) {
      match result {
        :finished(outcome) => is_outcome_of(outcome, contents)
          and has_printed(read_part(outcome, contents), old printer, printer)
        :whole_file(_, size) => size >= large_size and io.printed() == [] and printer == old printer
        :rest_of_stdin(stripper) => opened is none
          and large_size <= stripper.position <= contents.size
          and has_printed(contents[..stripper.position], old printer, printer)
          and stripper.has_read(contents[..stripper.position])
      }
    }
  }

  some(CaptureFile { file, first }) = opened else {
    var input = io.stdin()
    outcome = print_text_as_read(edit input, edit printer, large_size)
    return if outcome.read_failure is not none or outcome.stripper.position < large_size {
      :finished(outcome)
    } else {
      :rest_of_stdin(outcome.stripper)
    }
  }

  if first.kind is :file and Size.of(first.size) is some(size) and size >= large_size {
    if cores.count() > 1 { return :whole_file(file, size) }
  }

  var input = file.reader()
  :finished(print_text_as_read(edit input, edit printer))
}

// Prints the text of every chunk, and hands a large capture over to several cores.
fn print_on_enough_cores(opened: CaptureFile?, edit printer: Printer) -> Outcome {
  claim never uses files except [files.read]

  // If `print_unless_large` finishes, nothing else is printed, and its answer is the one that's
  // reported.
  claim never uses Stdout except [print_unless_large, relay.print_file, relay.print_rest_of_stdin]
  claim print_unless_large.calls.size == 1
  claim before print_unless_large(given, first) {
    identical(given, opened) and first == old printer
  }

  claim before relay.print_file(_, size, given, _, _) {
    any print_unless_large(_, left) returned :whole_file(_, found) {
      size == found and given == left
    }
  }

  claim before relay.print_rest_of_stdin(stripper, given, _, _) {
    any print_unless_large(_, left) returned :rest_of_stdin(found) {
      stripper == found and given == left
    }
  }

  claim every print_unless_large(_, left) returned work {
    if work is :finished(outcome) { succeeds and result == outcome and printer == left }
  }

  // Otherwise the answer is the cores'. A failure is never taken for an answer.
  claim if succeeds {
    (any print_unless_large(_, _) returned :finished(outcome) { result == outcome })
      or relay.print_file returned result
      or relay.print_rest_of_stdin returned result
  }

  match print_unless_large(opened, edit printer) {
    :finished(outcome) => outcome
    :whole_file(file, size) => relay.print_file(
      file,
      size,
      edit printer,
      file_chunk_size,
      min(cores.count(), max_file_cores),
    )

    // One core is left for the pipe's writer.
    :rest_of_stdin(stripper) => relay.print_rest_of_stdin(
      stripper,
      edit printer,
      pipe_chunk_size,
      (cores.count() - 1).clamp(1, max_pipe_cores),
    )
  }
}

// Prints the text of the file that was opened, or else of standard input, and then any NUL that's
// still held back.
pub fn print_whole_text(opened: CaptureFile?, drops_nul: Bool) -> Outcome {
  claim never uses files except [files.read]

  // The text is printed once, by a new Printer. `printer.prints_all` says what that adds up to.
  claim never uses Stdout except [print_on_enough_cores, Printer.finish]
  claim print_on_enough_cores.calls.size == 1
  claim before print_on_enough_cores(given, first) {
    identical(given, opened) and first == Printer(drops_nul)
  }

  // That Printer is then finished, even if a read has failed.
  claim Printer.finish.calls.size == Int(print_on_enough_cores returned _)
  claim before Printer.finish(finished) {
    any print_on_enough_cores(_, left) returned _ { finished == left }
  }

  // A failure is never taken for an answer.
  claim succeeds == (print_on_enough_cores returned _ and Printer.finish returned _)
  claim if succeeds { print_on_enough_cores returned result }

  var printer = Printer(drops_nul)
  outcome = print_on_enough_cores(opened, edit printer)
  printer.finish()
  outcome
}
