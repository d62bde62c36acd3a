// Strips a capture on several cores. They read their chunks side by side, and take turns, in the
// capture's order, to print the text. The claims are about one core's calls, since a proof can't
// follow that order.
import cores
import io
import system { FsError }
import ./capture_file
import ./outcome { Outcome }
import ./output { WriteFailure }
import ./printer { Printer }
import ./stripper { Guess, Stripper, guess_margin, margin }
import ./turns { Turns }

pub type ChunkSize = Int where 1 <= it <= 1 << 30

type Offset = Int where 0 <= it <= 1 << 62

locked port Reading = Turns
locked port Printing = Turns

// Holds the Stripper that has read all that's been printed, and the Printer that printed it. Only
// the core whose turn it is uses them.
locked port Baton = Holder { get, set, get_printer, set_printer }

type Holder { stripper: Stripper, printer: Printer }

fn Holder.get(self) -> Stripper { @stripper }

fn Holder.set(edit self, stripper: Stripper) { @stripper = stripper }

fn Holder.get_printer(self) -> Printer { @printer }

fn Holder.set_printer(edit self, printer: Printer) { @printer = printer }

// Runs `work` on each core, and returns what they read. A core only gives up on a read in that
// read's turn, so the baton has all that came before it. Even then, `printer` is left as the last
// turn left it, since it may be holding something back.
fn run_cores(
  core_count: Int,
  edit printer: Printer,
  work: concurrent fn() fails io.Error | WriteFailure | turns.NoTurn,
) -> Outcome {
  require core_count <= 256

  var read_failure: io.Error? = none
  cores.each(core_count, _ => {
    work() catch turns.NoTurn(_) {}
  }) catch io.Error(e) {
    read_failure = e
  }

  printer = Baton.get_printer()
  Outcome { stripper: Baton.get(), read_failure }
}

// Prints a chunk's text, and leaves the Stripper that has read it for the next turn.
fn pass_on(stripper: Stripper, text: [u8]) {
  claim Baton.set.calls.size == 1 and Baton.set(stripper) called
  claim Baton.get_printer.calls.size == 1
  claim if succeeds {
    last Baton.get_printer returned earlier
      and io.printed() == earlier.output_for(text)
      and Baton.set_printer.calls.size == 1
      and Baton.set_printer(earlier.after(text)) called
  }

  Baton.set(stripper)
  var printer = Baton.get_printer()
  printer.print(text)
  Baton.set_printer(printer)
}

// Strips and prints the chunk `buffer[margin..]`. It has to be that chunk's turn.
fn print_chunk(edit stripper: Stripper, edit buffer: [u8]) {
  require buffer.size >= margin

  text_size = stripper.strip(edit buffer)
  pass_on(stripper, buffer[..text_size])
}

// Prints the text of a chunk whose turn it is, unless the guess was wrong.
fn print_guess(edit stripper: Stripper, guess: Guess, edit buffer: [u8]) -> Bool {
  proved require guess.is_in(buffer)

  (from, to) = stripper.settle_guess(guess, edit buffer) else return false
  pass_on(stripper, buffer[from..to])
  true
}

// True if `later` and `text` are what the machine makes of the bytes that the file has next.
spec fn reads_next(earlier: Stripper, later: Stripper, contents: [u8], text: [u8]) -> Bool {
  later.follows(earlier, part_of(contents, earlier.position, later.position), text)
}

// As much of this range as the file has, since it may be shorter than it was.
spec fn part_of(contents: [u8], from: Int, to: Int) -> [u8] {
  start = from.clamp(0, contents.size)
  contents[start..to.clamp(start, contents.size)]
}

// A buffer for one chunk of a file at a time. `number` is none if there's nothing to print.
type Slot {
  buffer: List<u8>,
  number: Size? = none,
  at: Size = 0,
  guess: Guess? = none,
  payload_end: Offset = 0,  // the end of the latest payload that misled a guess
} where buffer.size >= guess_margin
  claim if @guess is some(guess) { guess.is_in(@buffer) and @number is not none }

// True unless the slot has a guess that's of other bytes than the file has there.
spec fn Slot.agrees_with(self, contents: [u8]) -> Bool {
  if @guess is some(guess) {
    part_of(contents, @at, @at + guess.chunk.size) == guess.chunk
  }
}

fn Slot.new(chunk_size: ChunkSize) -> Slot {
  Slot { buffer: List<u8>.filled(guess_margin + chunk_size, 0) }
}

// Returns how many of the chunk's bytes the file still has.
fn Slot.fetch(edit self, file: io.File) -> Size {
  proved require @guess is none
  claim if succeeds { guess_margin + result <= @buffer.size }

  file.read_at(@at, edit @buffer[guess_margin..])
}

// Waits for the chunk's turn, if there's a chunk, and prints its text.
fn Slot.print(edit self, file: io.File) {
  claim @number is none

  number = @number.take() else return
  guess = @guess.take()
  turns.wait_for(Printing, number)
  var stripper = Baton.get()
  if stripper.position != @at { panic("chunks take their turns in order") }

  if not (guess is some(made) and print_guess(edit stripper, made, edit @buffer)) {
    end = guess_margin + @fetch(file)
    print_chunk(edit stripper, edit @buffer[guess_margin - margin..end])
    if end < @buffer.size { fail capture_file.found_shorter(file) }

    if stripper.mode is :payload(remaining) { @payload_end = stripper.position + remaining }
  }

  Printing.end_turn()
}

fn Slot.print_if_due(edit self, file: io.File) {
  if @number is some(number) and Printing.has_come(number) { @print(file) }
}

// One core's share of `print_file`. It has two slots, so that it can start on another chunk if the
// turn of the last one is slow to come.
fn work_on_file(file: io.File, size: Size, chunk_size: ChunkSize) {
  claim never uses Stdout except [pass_on]
  claim never uses Baton.set except [pass_on]
  claim never uses Baton.set_printer except [pass_on]

  // Each turn prints the text of the file's next bytes, from where the last turn left off.
  claim before pass_on(later, text) {
    last Baton.get returned earlier and every contents: List<u8> {
      if io.holds(file.name, contents) { reads_next(earlier, later, contents, text) }
    }
  }

  // The baton is only used, and text is only printed, between waiting for a turn and ending it.
  claim before Baton.get() {
    turns.wait_for.calls.size == Printing.end_turn.calls.size + 1
  }

  claim before pass_on(_, _) { pass_on.calls.size == Printing.end_turn.calls.size }
  claim before Printing.end_turn() { pass_on.calls.size == Printing.end_turn.calls.size + 1 }

  var older = Slot(chunk_size), newer = Slot(chunk_size)
  loop {
    invariant newer.number is none
    invariant turns.wait_for.calls.size == Printing.end_turn.calls.size
    invariant pass_on.calls.size == Printing.end_turn.calls.size
    invariant every contents: List<u8> {
      if io.holds(file.name, contents) { older.agrees_with(contents) }
    }

    number = Printing.take_number()
    if number >= size.ceil_div(chunk_size) { return older.print(file) }

    newer.number = number
    newer.at = number * chunk_size
    newer.buffer.truncate(guess_margin + size - newer.at)
    count = newer.fetch(file) catch failure {
      // Report it after the text before it.
      older.print(file)
      turns.wait_for(Printing, number)
      fail failure
    }

    older.print_if_due(file)
    if guess_margin + count == newer.buffer.size {
      newer.guess = Guess(edit newer.buffer, (newer.payload_end - newer.at).clamp(0, count))
    }

    older.print(file)
    newer.print_if_due(file)
    swap(edit older, edit newer)
  }
}

// Prints the text of the file's first `size` bytes.
pub fn print_file(
  file: io.File,
  size: Size,
  edit printer: Printer,
  chunk_size: ChunkSize,
  core_count: Int,
) -> Outcome {
  require core_count <= 256

  with Printing = Turns(), Baton = Holder { stripper: Stripper(), printer } {
    outcome = run_cores(core_count, edit printer, () => work_on_file(file, size, chunk_size))
    if outcome.read_failure is none and outcome.stripper.position != size {
      panic("every chunk has had its turn")
    }

    outcome
  }
}

// Reads what has arrived, and returns its size, which is 0 only at the end of the input.
fn read_stdin(edit into: [u8]) -> Size {
  require into.size > 0
  claim if succeeds { result <= into.size }

  match Stdin.read_into(edit into) {
    :ok(size) => size
    :closed => 0
    :failed(reason) => fail reason
    :canceled => fail FsError.canceled
    :timed_out | :malformed => fail FsError.other
  }
}

// One core's share of `print_rest_of_stdin`. Cores take turns to read as well as to print. A pipe
// can't be read again after a wrong guess, so a chunk is stripped in its turn.
fn work_on_stdin(chunk_size: ChunkSize) {
  claim never uses Stdout except [pass_on]
  claim never uses Baton.set except [pass_on]
  claim never uses Baton.set_printer except [pass_on]

  // Each turn prints the text of what this core has just read, going on from the last turn.
  claim before pass_on(later, text) {
    last Baton.get returned earlier
      and last read_stdin(chunk) returned size
      and 0 < size <= chunk.size
      and later.follows(earlier, chunk[..size], text)
  }

  // It waits for the same number twice, to read and to print. That these are turns of `Reading` and
  // of `Printing` is only tested.
  claim before pass_on(_, _) {
    last Reading.take_number returned taken
      and last turns.wait_for(_, number) returned _
      and number == taken
      and turns.wait_for.calls.size == 2 * read_stdin.calls.size
      and Printing.end_turn.calls.size == pass_on.calls.size
  }

  // Whatever it reads is printed, once.
  claim before read_stdin(_) { read_stdin.calls.size == pass_on.calls.size }
  claim if succeeds { read_stdin.calls.size == pass_on.calls.size + 1 }

  var buffer = List<u8>.filled(margin + chunk_size, 0)
  loop {
    number = Reading.take_number()
    turns.wait_for(Reading, number)
    size = read_stdin(edit buffer[margin..]) catch reason {
      turns.wait_for(Printing, number)
      fail io.Error { path: "standard input", reason }
    }

    if size == 0 { return Reading.close() }
    Reading.end_turn()

    turns.wait_for(Printing, number)
    var stripper = Baton.get()
    print_chunk(edit stripper, edit buffer[..margin + size])
    Printing.end_turn()
  }
}

// Prints the text of what's left of standard input, as it arrives. `stripper` has read its start.
pub fn print_rest_of_stdin(
  stripper: Stripper,
  edit printer: Printer,
  chunk_size: ChunkSize,
  core_count: Int,
) -> Outcome {
  require core_count <= 256

  with Reading = Turns(), Printing = Turns(), Baton = Holder { stripper, printer } {
    run_cores(core_count, edit printer, () => work_on_stdin(chunk_size))
  }
}
