// seqstrip [--counts] [FILE]
//
// Copies a terminal capture to standard output, without its control sequences.
must only panic explicitly

import cli
import cores
import io
import ./machine { Class }
import ./relay { Failure }
import ./stripper { Stripper }

// Starting cores takes about as long as stripping this much on one.
const large_size = 4 << 20

const file_chunk_size = 256 << 10
const pipe_chunk_size = 128 << 10

// More would mostly wait for their turns.
const max_file_cores = 8
const max_pipe_cores = 2

// Strips control sequences from a terminal capture, and prints the text.
data Options {
  file: cli.FileOrDash?,  // the capture, or standard input if there's none
  counts: Bool,           // report how many sequences of each class were removed
}

Options is cli.Cli { file as "FILE", counts as "-c --counts" }

// Prints the text of the next chunk as soon as it's read. Returns false at the end of the input.
fn print_chunk(edit input: io.Reader, edit stripper: Stripper, edit text: List<u8>) -> Bool {
  size = input.fill(1) catch e { fail Failure.read_failed(e) }
  if size == 0 { return false }

  text.clear()
  chunk = input.buffered()
  if not stripper.has_room(chunk, text) { panic("no capture has 64 PiB") }
  stripper.feed(chunk, edit text)
  input.skip(size)
  io.write_stdout(text) catch e { fail Failure.write_failed(e) }
  true
}

fn print_file(take file: io.File) -> Stripper {
  stat = file.stat() catch e { fail Failure.read_failed(e) }
  if stat.kind is :file and Size.of(stat.size) is some(size) and size >= large_size {
    core_count = min(cores.count(), max_file_cores)
    if core_count > 1 {
      return relay.print_file(file, size, file_chunk_size, core_count)
    }
  }

  var input = file.into_reader(), stripper = Stripper(), text = List<u8>()
  while print_chunk(edit input, edit stripper, edit text) {}
  stripper
}

// Starts on one core, and goes on to more if the input turns out to be large.
fn print_stdin() -> Stripper {
  var input = io.stdin(), stripper = Stripper(), text = List<u8>()
  while stripper.position < large_size {
    if not print_chunk(edit input, edit stripper, edit text) { return stripper }
  }

  // One core is left for the pipe's writer.
  relay.print_rest_of_stdin(stripper, pipe_chunk_size, (cores.count() - 1).clamp(1, max_pipe_cores))
}

// Returns none for standard input, unless that's redirected from a file.
fn open(path: Path?) -> io.File? {
  if path is some(name) { io.open(name) } else { io.open_stdin() }
}

fn print_text(path: Path?) -> Stripper {
  claim never uses files except [files.read]

  opened = open(path) catch e { fail Failure.read_failed(e) }
  match take opened {
    some(file) => print_file(file)
    none => print_stdin()
  }
}

fn report_counts(stripper: Stripper) {
  for class in Class.all { io.print_error("{class.name} {stripper.removed(class)}") }
}

// Reports the sequences that were broken or cut off, and returns the exit code.
fn report_damage(stripper: Stripper) -> u8 {
  var exit_code: u8 = 0
  if stripper.first_broken_at is some(offset) {
    sequences = stripper.broken.with_noun("broken sequence", "broken sequences")
    io.print_error("seqstrip: dropped {sequences}, the first at offset {offset}")
    exit_code = 1
  }

  if stripper.cut_off_at() is some(offset) {
    bytes = (stripper.position - offset).with_noun("byte", "bytes")
    io.print_error("seqstrip: dropped a sequence cut off at the end: {bytes} from offset {offset}")
    exit_code = 1
  }

  exit_code
}

fn run(options: Options) -> u8 {
  stripper = print_text(options.file?.path())
  if options.counts { report_counts(stripper) }
  report_damage(stripper)
}

fn main() -> u8 {
  options = cli.read<Options>("seqstrip") catch e { return cli.report(e) }
  run(options) catch failure {
    match failure {
      :read_failed(e) => io.report(2, "seqstrip: {e}")

      // The reader has had all that it wants, as with `| head`.
      :write_failed(e) if e.reason is :closed => 141
      :write_failed(e) => io.report(3, "seqstrip: the output is incomplete: {e}")
    }
  }
}
