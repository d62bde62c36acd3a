// seqstrip [FILE]
//
// Copies a terminal capture to standard output, without its control sequences.
import cli
import io
import ./stripper { Stripper }

// Strips control sequences from a terminal capture, and prints the text.
data Options {
  file: cli.FileOrDash?,  // the capture, or standard input if there's none
}

Options is cli.Cli { file as "FILE" }

type Failure = read_failed(io.Error) | write_failed(io.Error)

// Prints the text of each chunk as soon as it's read.
fn print_text(take input: io.Reader) -> Stripper {
  var stripper = Stripper(), text = List<u8>()
  loop {
    size = input.fill(1) catch e { fail Failure.read_failed(e) }
    if size == 0 { return stripper }

    text.clear()
    stripper.feed_bytewise(input.buffered(), edit text)
    input.skip(size)
    io.write_stdout(text) catch e { fail Failure.write_failed(e) }
  }
}

fn run(options: Options) -> u8 {
  input = io.reader_or_stdin(options.file?.path()) catch e { fail Failure.read_failed(e) }
  _ = print_text(input)
  0
}

fn main() -> u8 {
  options = cli.read<Options>("seqstrip") catch e { return cli.report(e) }
  run(options) catch failure {
    match failure {
      :read_failed(e) => io.report(2, "seqstrip: {e}")

      // The reader has had all that it wants, as with `| head`.
      :write_failed(e) if e.reason is :closed => 141
      :write_failed(e) => io.report(3, "seqstrip: the output is incomplete: {e}")
    }
  }
}
