// Strips a capture on several cores. They read their chunks side by side, and take turns, in the
// capture's order, to print the text.
import cores
import io
import system { FsError }
import ./stripper { Guess, Stripper, guess_margin, margin }
import ./turns { Turns }

pub type Failure = read_failed(io.Error) | write_failed(io.Error)

pub type ChunkSize = Int where 1 <= it <= 1 << 30

type Offset = Int where 0 <= it <= 1 << 62

locked port Reading = Turns
locked port Printing = Turns

// Holds the Stripper that has read all that's been printed. Only the core whose turn it is uses it.
locked port Baton = Holder { get, set }

type Holder { stripper: Stripper }

fn Holder.get(self) -> Stripper { @stripper }

fn Holder.set(edit self, stripper: Stripper) { @stripper = stripper }

fn print(text: [u8]) {
  io.write_stdout(text) catch e { fail Failure.write_failed(e) }
}

// Strips and prints the chunk `buffer[margin..]`. It has to be that chunk's turn.
fn print_chunk(edit buffer: [u8]) {
  require buffer.size >= margin

  var stripper = Baton.get()
  text_size = stripper.strip(edit buffer)
  Baton.set(stripper)
  print(buffer[..text_size])
}

// Prints the text of a chunk whose turn it is, unless the guess was wrong.
fn print_guess(guess: Guess, edit buffer: [u8]) -> Bool {
  proved require guess.is_in(buffer)

  var stripper = Baton.get()
  (from, to) = stripper.finish(guess, edit buffer) else return false
  Baton.set(stripper)
  print(buffer[from..to])
  true
}

// A buffer for one chunk of a file at a time. `number` is none if there's nothing to print.
type Slot {
  buffer: List<u8>,
  number: Size? = none,
  at: Size = 0,
  guess: Guess? = none,
  payload_end: Offset = 0,  // the end of the latest payload that misled a guess
} where buffer.size >= guess_margin
  claim if @guess is some(guess) { guess.is_in(@buffer) and @number is not none }

fn Slot.new(chunk_size: ChunkSize) -> Slot {
  Slot { buffer: List<u8>.filled(guess_margin + chunk_size, 0) }
}

// Returns how many of the chunk's bytes the file still has.
fn Slot.fetch(edit self, file: io.File) -> Size {
  proved require @guess is none
  claim if succeeds { guess_margin + result <= @buffer.size }

  file.read_at(@at, edit @buffer[guess_margin..]) catch e { fail Failure.read_failed(e) }
}

// Waits for the chunk's turn, if there's a chunk, and prints its text.
fn Slot.print(edit self, file: io.File) {
  claim @number is none

  number = @number.take() else return
  guess = @guess.take()
  turns.wait_for(Printing, number)
  if not (guess is some(made) and print_guess(made, edit @buffer)) {
    end = guess_margin + @fetch(file)
    print_chunk(edit @buffer[guess_margin - margin..end])

    // The file has become shorter, which is a failure for an `io.Reader` too.
    if end < @buffer.size { fail Failure.read_failed(file.error(:busy)) }

    stripper = Baton.get()
    if stripper.mode is :payload(remaining) { @payload_end = stripper.position + remaining }
  }

  Printing.end_turn()
}

fn Slot.print_if_due(edit self, file: io.File) {
  if @number is some(number) and Printing.has_come(number) { @print(file) }
}

// One core's share of `print_file`. It has two slots, so that it can start on another chunk if the
// turn of the last one is slow to come.
fn work_on_file(file: io.File, size: Size, chunk_size: ChunkSize) {
  var older = Slot(chunk_size), newer = Slot(chunk_size)
  loop {
    invariant newer.number is none

    number = Printing.take_number()
    if number >= size.ceil_div(chunk_size) { return older.print(file) }

    newer.number = number
    newer.at = number * chunk_size
    newer.buffer.truncate(guess_margin + size - newer.at)
    count = newer.fetch(file) catch failure {
      // Report it after the text before it.
      older.print(file)
      turns.wait_for(Printing, number)
      fail failure
    }

    older.print_if_due(file)
    if guess_margin + count == newer.buffer.size {
      newer.guess = Guess(edit newer.buffer, (newer.payload_end - newer.at).clamp(0, count))
    }

    older.print(file)
    newer.print_if_due(file)
    swap(edit older, edit newer)
  }
}

// Prints the text of the file's first `size` bytes.
pub fn print_file(file: io.File, size: Size, chunk_size: ChunkSize, core_count: Int) -> Stripper {
  require core_count <= 256

  with Printing = Turns(), Baton = Holder { stripper: Stripper() } {
    cores.each(core_count, _ => {
      work_on_file(file, size, chunk_size) catch turns.NoTurn(_) {}
    })

    Baton.get()
  }
}

// Reads what has arrived, and returns its size, which is 0 only at the end of the input.
fn read_stdin(edit into: [u8]) -> Size {
  require into.size > 0
  claim if succeeds { result <= into.size }

  match Stdin.read_into(edit into) {
    :ok(size) => size
    :closed => 0
    :failed(reason) => fail reason
    :canceled => fail FsError.canceled
    :timed_out | :malformed => fail FsError.other
  }
}

// One core's share of `print_rest_of_stdin`. Cores take turns to read as well as to print. A pipe
// can't be read again after a wrong guess, so a chunk is stripped in its turn.
fn work_on_stdin(chunk_size: ChunkSize) {
  var buffer = List<u8>.filled(margin + chunk_size, 0)
  loop {
    number = Reading.take_number()
    turns.wait_for(Reading, number)
    size = read_stdin(edit buffer[margin..]) catch reason {
      turns.wait_for(Printing, number)
      fail Failure.read_failed(io.Error { path: "standard input", reason })
    }

    if size == 0 { return Reading.close() }
    Reading.end_turn()

    turns.wait_for(Printing, number)
    print_chunk(edit buffer[..margin + size])
    Printing.end_turn()
  }
}

// Prints the text of what's left of standard input, as it arrives. `stripper` has read its start.
pub fn print_rest_of_stdin(stripper: Stripper, chunk_size: ChunkSize, core_count: Int) -> Stripper {
  require core_count <= 256

  with Reading = Turns(), Printing = Turns(), Baton = Holder { stripper } {
    cores.each(core_count, _ => {
      work_on_stdin(chunk_size) catch turns.NoTurn(_) {}
    })

    Baton.get()
  }
}
