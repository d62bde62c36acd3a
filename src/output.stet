// Writes to standard output, and keeps a failed write from being taken for a failed read.
import io

// The text, the list or the report couldn't be written. Unlike a failed read, this stops the run.
pub data WriteFailure { error: io.Error }

pub fn write(bytes: [u8]) {
  io.write_stdout(bytes) catch error { fail WriteFailure { error } }
}
