import shared_memory { FakeWords }
import system { FakeDisk, FakeStdout }
import ./model

with Fs, Disk, FileInfo, FileControl = FakeDisk.new(), Stdout, Console = FakeStdout.new()
with SharedWords = FakeWords.new()

fn file_of(capture: [u8]) -> io.File {
  Fs.files["capture"] = copy capture
  io.open("capture")
}

test "cores print a file's text in order, however they're scheduled" (seed: u32, size: u8) {
  capture = model.session(seed, 6000)
  file = file_of(capture)
  stripper = simulate(only: [], () => print_file(file, capture.size, 100 + 8 * Int(size), 3))
  model.expect_outcome(capture, stripper, Stdout.out)
}

test "what's added to a file while it's read is left out" {
  _ = print_file(file_of("one two three"), 7, 2, 3)
  expect Stdout.out == "one two"
}

test "a file that has become shorter fails, after the text that it still has" {
  file = file_of("one \x1bC1\x07two")
  simulate(only: [], () => {
    expect print_file(file, 100, each(1, 2, 4), 3) fails :read_failed(io.Error {
      reason: :busy,
      ..,
    })
  })

  expect Stdout.out == "one two"
}

test "a read that fails leaves just the text before it" {
  file = file_of("abcdefghij")
  Disk.read_at_yielding.answer_next(:failed(:other))
  expect print_file(file, 10, 1, 3) fails :read_failed(_)
  expect Stdout.out == ""
}

test "a write that fails stops every core" {
  file = file_of("abcdefghij")
  Stdout.write_unbuffered.answer_next(:failed(:closed))
  simulate(only: [], () => { expect print_file(file, 10, 1, 3) fails :write_failed(_) })
  expect Stdout.write_unbuffered.calls.size == 1
}
