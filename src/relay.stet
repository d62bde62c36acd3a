// Strips a capture on several cores. Each core reads a chunk and strips it on a guess. Then they
// take turns, in the capture's order, to check their guesses and print the text.
import cores
import io
import ./stripper { Guess, Stripper }
import ./tap { Tap }
import ./turns { Turns }

pub type Failure = read_failed(io.Error) | write_failed(io.Error)

pub type ChunkSize = Int where 1 <= it <= 1 << 30

// Holds the Stripper that has read all that's been printed. Only the core whose turn it is uses it.
locked port Baton = Holder { get, set }

type Holder { stripper: Stripper }

fn Holder.get(self) -> Stripper { @stripper }

fn Holder.set(edit self, stripper: Stripper) { @stripper = stripper }

// Prints a chunk's text in its turn, and leaves that turn for the caller to end.
fn print_in_turn(printing: Turns, number: u64, chunk: [u8], edit text: [u8]) {
  require text.size >= chunk.size + 2

  guess = Guess(chunk, edit text)
  printing.wait_for(number)

  var stripper = Baton.get()
  (from, to) = stripper.finish(guess, chunk, edit text)
  Baton.set(stripper)
  io.write_stdout(text[from..to]) catch e { fail Failure.write_failed(e) }
}

// One core's share of `print_file`. A read that fails is reported in its turn, after the text
// before it.
fn work_on_file(file: io.File, size: Size, chunk_size: ChunkSize, printing: Turns) {
  var buffer = List<u8>.filled(chunk_size, 0), text = List<u8>.filled(chunk_size + 2, 0)
  loop {
    number = printing.take_number()
    if number >= u64(size.ceil_div(chunk_size)) { return }

    at = Int(number) * chunk_size
    wanted = min(chunk_size, size - at)
    count = file.read_at(at, edit buffer[..wanted]) catch e {
      printing.wait_for(number)
      fail Failure.read_failed(e)
    }

    print_in_turn(printing, number, buffer[..count], edit text)

    // The file has become shorter, which is a failure for an `io.Reader` too.
    if count < wanted { fail Failure.read_failed(file.error(:busy)) }
    printing.end_turn()
  }
}

// Prints the text of the file's first `size` bytes.
pub fn print_file(file: io.File, size: Size, chunk_size: ChunkSize, core_count: Int) -> Stripper {
  require core_count <= 256

  printing = Turns()
  with Baton = Holder { stripper: Stripper() } {
    cores.each(core_count, _ => {
      work_on_file(file, size, chunk_size, printing) catch turns.NoTurn(_) {}
    })

    Baton.get()
  }
}

// One core's share of `print_rest_of_stdin`. Cores take turns to read as well as to print.
fn work_on_stdin(reading: Turns, printing: Turns) {
  opened = Tap.open()
  var chunk = List<u8>(), text = List<u8>()
  chunk.reserve_exact(tap.capacity)
  loop {
    number = reading.take_number()
    reading.wait_for(number)
    if opened is some(own_tap) and own_tap.set_aside() is some(size) {
      reading.end_turn()
      own_tap.collect(size, edit chunk)
    } else {
      next = io.read_stdin_chunk() catch e {
        printing.wait_for(number)
        fail Failure.read_failed(e)
      }

      chunk = next else return reading.close()
      reading.end_turn()
    }

    text.grow_to(chunk.size + 2, 0)
    print_in_turn(printing, number, chunk, edit text)
    printing.end_turn()
  }
}

// Prints the text of what's left of standard input, as it arrives. `stripper` has read its start.
pub fn print_rest_of_stdin(stripper: Stripper, core_count: Int) -> Stripper {
  require core_count <= 256

  reading = Turns()
  printing = Turns()
  with Baton = Holder { stripper } {
    cores.each(core_count, _ => {
      work_on_stdin(reading, printing) catch turns.NoTurn(_) {}
    })

    Baton.get()
  }
}
