// seqstrip [--counts] [FILE]
//
// Copies a terminal capture to standard output, without its control sequences.
must only panic explicitly

import cli
import io
import ./machine { Class }
import ./stripper { Stripper }

// Strips control sequences from a terminal capture, and prints the text.
data Options {
  file: cli.FileOrDash?,  // the capture, or standard input if there's none
  counts: Bool,           // report how many sequences of each class were removed
}

Options is cli.Cli { file as "FILE", counts as "-c --counts" }

type Failure = read_failed(io.Error) | write_failed(io.Error)

// Prints the text of each chunk as soon as it's read.
fn print_text(take input: io.Reader) -> Stripper {
  claim never uses files except [files.read]

  var stripper = Stripper(), text = List<u8>()
  loop {
    size = input.fill(1) catch e { fail Failure.read_failed(e) }
    if size == 0 { return stripper }

    chunk = input.buffered()
    text.grow_to(chunk.size + 1, 0)
    text_size = stripper.strip(chunk, edit text)
    input.skip(size)
    io.write_stdout(text[..text_size]) catch e { fail Failure.write_failed(e) }
  }
}

fn report_counts(stripper: Stripper) {
  for class in Class.all { io.print_error("{class.name} {stripper.removed(class)}") }
}

// Reports the sequences that were broken or cut off, and returns the exit code.
fn report_damage(stripper: Stripper) -> u8 {
  var exit_code: u8 = 0
  if stripper.first_broken_at is some(offset) {
    sequences = stripper.broken.with_noun("broken sequence", "broken sequences")
    io.print_error("seqstrip: dropped {sequences}, the first at offset {offset}")
    exit_code = 1
  }

  if stripper.cut_off_at() is some(offset) {
    bytes = (stripper.position - offset).with_noun("byte", "bytes")
    io.print_error("seqstrip: dropped a sequence cut off at the end: {bytes} from offset {offset}")
    exit_code = 1
  }

  exit_code
}

fn run(options: Options) -> u8 {
  input = io.reader_or_stdin(options.file?.path()) catch e { fail Failure.read_failed(e) }
  stripper = print_text(input)
  if options.counts { report_counts(stripper) }
  report_damage(stripper)
}

fn main() -> u8 {
  options = cli.read<Options>("seqstrip") catch e { return cli.report(e) }
  run(options) catch failure {
    match failure {
      :read_failed(e) => io.report(2, "seqstrip: {e}")

      // The reader has had all that it wants, as with `| head`.
      :write_failed(e) if e.reason is :closed => 141
      :write_failed(e) => io.report(3, "seqstrip: the output is incomplete: {e}")
    }
  }
}
