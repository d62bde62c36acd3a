// seqstrip [--counts] [--drop-nul | --list KINDS] [FILE]
//
// Copies a terminal capture to standard output, without its control sequences, or lists those.
must only panic explicitly

import cli
import cores
import io
import system
import ./capture
import ./capture_file { CaptureFile, is_capture }
import ./conclusion { conclude }
import ./fault { Fault }
import ./list_output { print_whole_list }
import ./options { Options, kinds_to_list }
import ./outcome { Outcome, is_outcome_of, is_read_failure, read_part }
import ./output { WriteFailure }
import ./own_output
import ./printer { Printer, prints_on }
import ./relay
import ./rows { Kind }
import ./stripper { Stripper, reads_on }

// Starting cores takes about as long as stripping this much on one.
const large_size = 4 << 20

const file_chunk_size = 256 << 10
const pipe_chunk_size = 128 << 10

// More would mostly wait for their turns.
const max_file_cores = 8
const max_pipe_cores = 2

// True if all that's been printed is what `first` makes of these bytes' text, and that has left it
// as `printer`.
spec fn has_printed(bytes: [u8], first: Printer, printer: Printer) -> Bool {
  text = capture.text_of(bytes)
  io.printed() == first.output_for(text) and printer == first.after(text)
}

// Prints the text of each chunk as soon as it's read, until the input ends, a read fails or it has
// read at least `enough` bytes.
fn print_chunks(
  edit input: io.Reader,
  edit printer: Printer,
  enough: Int = Int.max_value(),
) -> Outcome {
  proved require input.position() == 0 and input.end == system.no_limit
  proved require input.buffered().is_empty()

  spec name = (old input).name
  claim every contents: List<u8> {
    if succeeds and io.holds(name, contents) {
      result.stripper.position <= contents.size
        and (result.stripper.position >= min(enough, contents.size)
          or result.read_failure is not none)
        and has_printed(read_part(result, contents), old printer, printer)
        and result.stripper.has_read(read_part(result, contents))
    }
  }

  // It keeps nothing back. So no byte before a failed read is left out, and other cores can go on
  // reading standard input without this Reader.
  claim if succeeds {
    result.stripper.position == input.position() and input.buffered().is_empty()
  }

  claim if succeeds { is_read_failure(result.read_failure) }
  claim if fails { (fails WriteFailure) and io.write_stdout failed _ }

  var stripper = Stripper(), text = List<u8>()
  while stripper.position < enough {
    invariant input.name == name and input.end == system.no_limit
    invariant stripper.position == input.position() and input.buffered().is_empty()
    invariant every contents: List<u8> {
      if io.holds(name, contents) {
        stripper.position <= contents.size
          and has_printed(contents[..stripper.position], old printer, printer)
          and stripper.has_read(contents[..stripper.position])
      }
    }

    size = input.fill(1) catch e { return Outcome { stripper, read_failure: e } }
    if size == 0 { break }

    spec earlier = stripper
    text.clear()
    chunk = input.buffered()
    if not stripper.has_room(chunk, text) { panic("no capture has 64 PiB") }
    stripper.feed(chunk, edit text)
    prove stripper.position == earlier.position + size
    prove every contents: List<u8> {
      if io.holds(name, contents) {
        contents[..stripper.position] == contents[..earlier.position] + chunk
          and stripper.has_read(contents[..stripper.position])
          and capture.text_of(contents[..stripper.position])
            == capture.text_of(contents[..earlier.position]) + text
      }
    } by {
      if io.holds(name, contents) {
        reads_on(earlier, stripper, contents[..earlier.position], chunk, text)
      }
    }

    prove every contents: List<u8> {
      if io.holds(name, contents) {
        printer.after(text) == (old printer).after(capture.text_of(contents[..stripper.position]))
          and (old printer).output_for(capture.text_of(contents[..stripper.position]))
            == (old printer).output_for(capture.text_of(contents[..earlier.position]))
              + printer.output_for(text)
      }
    } by {
      if io.holds(name, contents) {
        prints_on(old printer, capture.text_of(contents[..earlier.position]), text)
      }
    }

    input.skip(size)
    printer.print(text)
  }

  Outcome { stripper }
}

// What's left to do after `start`.
type Work = finished(Outcome) | whole_file(read io.File, size: Size) | rest_of_stdin(Stripper)

// Prints the text on one core, unless the capture is large. Standard input has no size, so that's
// printed until it turns out to be.
fn start(opened: CaptureFile?, edit printer: Printer) -> Work {
  claim never uses files except [files.read]

  // It turns no capture down.
  claim if fails { print_chunks failed _ }

  // A read's failure is passed on, with all that was read before it.
  claim every print_chunks(_, _, _) returned outcome {
    if outcome.read_failure is not none {
      succeeds and result is :finished(given) and given == outcome
    }
  }

  claim if succeeds and result is :finished(outcome) { print_chunks returned outcome }

  // Whatever sizes the reads have, the text and the counts are those of all that was read.
  claim every contents: List<u8> {
    if succeeds and is_capture(opened, contents) {
      match result {
        :finished(outcome) => is_outcome_of(outcome, contents)
          and has_printed(read_part(outcome, contents), old printer, printer)
        :whole_file(_, size) => size >= large_size and io.printed() == [] and printer == old printer
        :rest_of_stdin(stripper) => opened is none
          and large_size <= stripper.position <= contents.size
          and has_printed(contents[..stripper.position], old printer, printer)
          and stripper.has_read(contents[..stripper.position])
      }
    }
  }

  some(CaptureFile { file, first }) = opened else {
    var input = io.stdin()
    outcome = print_chunks(edit input, edit printer, large_size)
    return if outcome.read_failure is not none or outcome.stripper.position < large_size {
      :finished(outcome)
    } else {
      :rest_of_stdin(outcome.stripper)
    }
  }

  if first.kind is :file and Size.of(first.size) is some(size) and size >= large_size {
    if cores.count() > 1 { return :whole_file(file, size) }
  }

  var input = file.reader()
  :finished(print_chunks(edit input, edit printer))
}

fn print_all_chunks(opened: CaptureFile?, edit printer: Printer) -> Outcome {
  claim never uses files except [files.read]

  // If `start` finishes, nothing else is printed, and its answer is the one that's reported.
  claim never uses Stdout except [start, relay.print_file, relay.print_rest_of_stdin]
  claim start.calls.size == 1
  claim before start(given, first) { identical(given, opened) and first == old printer }
  claim before relay.print_file(_, size, given, _, _) {
    any start(_, left) returned :whole_file(_, found) { size == found and given == left }
  }

  claim before relay.print_rest_of_stdin(stripper, given, _, _) {
    any start(_, left) returned :rest_of_stdin(found) { stripper == found and given == left }
  }

  claim every start(_, left) returned work {
    if work is :finished(outcome) { succeeds and result == outcome and printer == left }
  }

  // Otherwise the answer is the cores'. A failure is never taken for an answer.
  claim if succeeds {
    (any start(_, _) returned :finished(outcome) { result == outcome })
      or relay.print_file returned result
      or relay.print_rest_of_stdin returned result
  }

  match start(opened, edit printer) {
    :finished(outcome) => outcome
    :whole_file(file, size) => relay.print_file(
      file,
      size,
      edit printer,
      file_chunk_size,
      min(cores.count(), max_file_cores),
    )

    // One core is left for the pipe's writer.
    :rest_of_stdin(stripper) => relay.print_rest_of_stdin(
      stripper,
      edit printer,
      pipe_chunk_size,
      (cores.count() - 1).clamp(1, max_pipe_cores),
    )
  }
}

fn print_text(opened: CaptureFile?, drops_nul: Bool) -> Outcome {
  claim never uses files except [files.read]

  // The text is printed once, by a new Printer. `printer.prints_all` says what that adds up to.
  claim never uses Stdout except [print_all_chunks, Printer.finish]
  claim print_all_chunks.calls.size == 1
  claim before print_all_chunks(given, first) {
    identical(given, opened) and first == Printer(drops_nul)
  }

  // That Printer is then finished, even if a read has failed.
  claim Printer.finish.calls.size == Int(print_all_chunks returned _)
  claim before Printer.finish(finished) {
    any print_all_chunks(_, left) returned _ { finished == left }
  }

  // A failure is never taken for an answer.
  claim succeeds == (print_all_chunks returned _ and Printer.finish returned _)
  claim if succeeds { print_all_chunks returned result }

  var printer = Printer(drops_nul)
  outcome = print_all_chunks(opened, edit printer)
  printer.finish()
  outcome
}

fn run(options: Options, kinds: List<Kind>?) -> u8 {
  // It opens the capture once, and prints that.
  claim never uses Stdout except [print_text, print_whole_list]
  claim capture_file.open.calls.size == 1
  claim before capture_file.open(path) { identical(path, options.file?.path()) }
  claim print_text.calls.size == Int(capture_file.open returned _ and kinds is none)
  claim print_whole_list.calls.size == Int(capture_file.open returned _ and kinds is not none)
  claim before print_text(opened, drops_nul) {
    was_opened(opened) and drops_nul == options.drop_nul
  }

  claim before print_whole_list(opened, chosen) {
    was_opened(opened) and kinds is some(given) and chosen == given
  }

  // The report and the exit code are those of the capture that was printed.
  claim never uses Stderr except [conclude]
  claim conclude.calls.size == Int(print_text returned _ or print_whole_list returned _)
  claim before conclude(outcome, opened, with_counts) {
    (print_text returned outcome or print_whole_list returned outcome)
      and was_opened(opened)
      and with_counts == options.counts
  }

  claim succeeds == (conclude returned _ or capture_file.open failed _)
  claim every conclude(_, _, _) returned code { succeeds and result == code }
  claim if capture_file.open failed _ { succeeds and result == 2 }

  opened = capture_file.open(options.file?.path()) catch e {
    return conclusion.after_fault(Fault { read_failure: e })
  }

  outcome = if kinds is some(wanted) {
    print_whole_list(opened, wanted)
  } else {
    print_text(opened, options.drop_nul)
  }

  conclude(outcome, opened, options.counts)
}

spec fn was_opened(opened: CaptureFile?) -> Bool {
  any capture_file.open(_) returned found { identical(found, opened) }
}

fn main() -> u8 {
  // It strips the capture once, unless the command line stops it or the capture is the output.
  claim never uses Stdout except [run, cli.read, cli.report]
  claim run.calls.size <= 1
  claim run called
    or cli.read<Options> failed _
    or kinds_to_list failed _
    or (own_output.refuses returned true and result == 2)
  claim before run(options, kinds) {
    (any cli.read<Options>(_, _, _, _, _) returned given { identical(given, options) })
      and any kinds_to_list(asked) returned found { identical(asked, options) and found == kinds }
  }

  // It only does so once it has found that neither stream goes into the capture.
  claim before run(options, _) {
    any own_output.refuses(path) returned false { identical(path, options.file?.path()) }
  }

  claim every run(_, _) returned code { result == code }
  claim every run(_, _) failed failure {
    result == if failure.error.reason is :closed { 141 } else { 3 }
  }

  options = cli.read<Options>("seqstrip") catch e { return cli.report(e) }
  kinds = kinds_to_list(options) catch e { return cli.report(e) }

  if own_output.refuses(options.file?.path()) { return conclusion.bad_capture }

  run(options, kinds) catch failure { conclusion.after_write_failure(failure) }
}
