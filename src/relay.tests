import system { FakeDisk, FakeStdin, FakeStdout }
import ./model

with Fs, Disk, FileInfo, FileControl = FakeDisk.new(), Stdout, Console = FakeStdout.new()

fn file_of(capture: [u8]) -> io.File {
  Fs.files["capture"] = copy capture
  io.open("capture")
}

fn print_plain_file(file: io.File, size: Size, chunk_size: ChunkSize, core_count: Int) -> Outcome {
  var printer = Printer(false)
  print_file(file, size, edit printer, chunk_size, core_count)
}

fn print_plain_stdin(stripper: Stripper, chunk_size: ChunkSize, core_count: Int) -> Outcome {
  var printer = Printer(false)
  print_rest_of_stdin(stripper, edit printer, chunk_size, core_count)
}

// Compares what came of reading a capture to its end, and its text, with the model.
fn expect_whole(capture: [u8], outcome: Outcome, text: [u8]) {
  expect outcome.read_failure is none
  model.expect_stripped(capture, outcome.stripper, text)
}

test "cores print a file's text in order, however they're scheduled" (seed: u32, size: u8) {
  capture = model.session(seed, 6000)
  file = file_of(capture)
  outcome = simulate(only: [], () => print_plain_file(file, capture.size, 100 + 8 * Int(size), 3))
  expect_whole(capture, outcome, Stdout.out)
}

test "a long payload that looks like text is only guessed wrong once in each slot" {
  capture = concat(["a\x1bB30000:", "some text\n".repeat(3000), "b\x1bC1\x07c"])
  expect print_plain_file(file_of(capture), capture.size, 1000, 1).read_failure is none
  expect Stdout.out == "abc"
  expect Disk.read_at_yielding.calls.size <= capture.size.ceil_div(1000) + 2
}

test "what's added to a file while it's read is left out" {
  expect print_plain_file(file_of("one two three"), 7, 2, 3).read_failure is none
  expect Stdout.out == "one two"
}

test "a file that has become shorter fails, after the text that it still has" {
  file = file_of("one \x1bC1\x07two")
  outcome = simulate(only: [], () => print_plain_file(file, 100, each(1, 2, 4), 3))
  expect outcome.read_failure == io.error("capture", :busy)
  expect Stdout.out == "one two"
  model.expect_stripped("one \x1bC1\x07two", outcome.stripper, Stdout.out)
}

test "a read that fails leaves just the text before it" {
  file = file_of("abcdefghij")
  good_reads = each(0..8)
  for _ in 0..good_reads { Disk.read_at_yielding.answer_next(:ok(1)) }
  Disk.read_at_yielding.answer_next(:failed(:other))
  outcome = simulate(only: [], () => print_plain_file(file, 10, 1, 3))
  expect outcome.read_failure is not none
  expect Stdout.out.size == Disk.read_at_yielding.calls[good_reads].args.at
  expect outcome.stripper.position == Stdout.out.size
}

test "a write that fails stops every core" {
  file = file_of("abcdefghij")
  Stdout.write_unbuffered.answer_next(:failed(:closed))
  simulate(only: [], () => {
    expect print_plain_file(file, 10, 1, 3) fails WriteFailure { .. }
  })

  expect Stdout.write_unbuffered.calls.size == 1
}

test "cores print the rest of standard input, however it's split" (seed: u32, start: u8)
    with Stdin = FakeStdin.new([]) {
  capture = model.session(seed, 3000)
  var stripper = Stripper(), text = List<u8>()
  stripper.feed(capture[..start], edit text)
  for i, piece in capture[start..].chunks(700) { Stdin.after(1ms * i, piece) }

  finished = simulate(only: [], () => print_plain_stdin(stripper, 500, 3))
  expect_whole(capture, finished, text + Stdout.out)
}

test "standard input that fails leaves the text before it" with Stdin = FakeStdin.new("lost") {
  Stdin.read_into.answer_next(:ok(4))
  Stdin.read_into.answer_next(:failed(:other))
  outcome = simulate(only: [], () => print_plain_stdin(Stripper(), 4, 3))
  expect outcome.read_failure is not none and outcome.stripper.position == 4
  expect Stdout.out == [0, 0, 0, 0]  // An answer that a test gives leaves the buffer as it was.
}

test "cores drop a file's NULs, however they're scheduled" (seed: u32, size: u8) {
  capture = model.padded_session(seed, 2000)
  file = file_of(capture)
  var printer = Printer(true)
  outcome =
    simulate(only: [], () => print_file(file, capture.size, edit printer, 30 + Int(size), 3))
  printer.finish()

  text = model.strip(capture).text
  expect Stdout.out == model.without_padding(text)
  expect_whole(capture, outcome, text)
}

test "a NUL that's held back goes from core to core, and outlasts a failed read" {
  file = file_of("\x1b\x00\x00T\x1b\x00\x00[\x1b\x00\x00")
  var printer = Printer(true)
  simulate(only: [], () => {
    expect print_file(file, 100, edit printer, each(1, 2, 3), 3).read_failure is not none
  })

  printer.finish()
  expect Stdout.out == "\x1b\x00T\x1b[\x1b\x00"
}

test "cores take over a NUL that's held back from the start of standard input"
    with Stdin = FakeStdin.new("T\x1b\x00\x00[\x1b\x00\x00") {
  var printer = Printer(true)
  printer.print("\x1b\x00")
  outcome =
    simulate(only: [], () => print_rest_of_stdin(Stripper(), edit printer, each(1, 2, 3), 3))
  expect outcome.read_failure is none
  printer.finish()
  expect Stdout.out == "\x1b\x00T\x1b[\x1b\x00"
}
