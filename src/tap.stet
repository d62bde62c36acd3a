// Takes bytes from a pipe on standard input without holding up its writer.
//
// The system locks a pipe while it copies from it, so an ordinary read stops the writer. Moving the
// pipe's pages to a private pipe copies nothing, and they can then be read from there.
import exec
import memory_file
import net

// This is what a new pipe holds.
pub const capacity = 64 << 10

pub type Tap { input: net.ConnId, read_end: net.Conn, write_end: net.Conn }

// Returns none if the system won't open the descriptors. A Tap stays on the core that opened it.
pub fn Tap.open() -> Tap? {
  :ok(read_end, write_end) = Exec.pipe() else return none
  :ok(input) = Exec.standard_stream(:input) else return none
  Tap { input, read_end, write_end }
}

// Waits for input, sets some aside, and returns its size. If that's none, an ordinary read will say
// why: the input has ended or failed, or it isn't a pipe.
pub fn Tap.set_aside(self) -> Size? {
  loop {
    match memory_file.move_to_pipe(@input, @write_end, capacity) {
      :moved(size) => return Size.of(size)
      :source_empty => if Net.wait_for_any([@input], []) is not :ready(_) { return none }
      :destination_full | :closed | :unsupported => return none
    }
  }
}

// Adds the `size` bytes that were set aside to `buffer`.
pub fn Tap.collect(self, size: Size, edit buffer: List<u8>) {
  claim buffer.size >= old buffer.size

  var left: Int = size
  while left > 0 {
    match Net.read_some(@read_end, edit buffer, left) {
      :ok(count) if count > 0 => left -= count
      else => panic("only this Tap uses its private pipe")
    }
  }
}
