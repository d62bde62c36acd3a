// Keeps the output and the messages from being written into the capture that's being read.
import io

const standard_output: Path = "/dev/stdout"
const standard_error: Path = "/dev/stderr"

// True if the stream is redirected to the capture's own file. If either can't be looked at, as on a
// system without /proc, this says no, and leaves any failure to the read or the write.
fn is_own_output(stream: Path, path: Path?) -> Bool {
  output = (io.stat(stream) catch _ { none }) else return false
  input = (io.stat(path else "/dev/stdin") catch _ { none }) else return false

  // A terminal or a socket can be both without harm.
  output.kind is :file and output.is_same_file(input)
}

spec fn is_apart(stream: Path, path: Path?) -> Bool {
  any is_own_output(asked, asked_path) returned false {
    identical(asked, stream) and identical(asked_path, path)
  }
}

// True if either stream goes into the capture, which is standard input if there's no path. It then
// says so, if it safely can.
pub fn refuses(path: Path?) -> Bool {
  claim result == (is_own_output returned true)
  claim if not result {
    is_apart(standard_output, path) and is_apart(standard_error, path)
  }

  // Even a refusal would be written into the capture.
  if is_own_output(standard_error, path) { return true }
  if not is_own_output(standard_output, path) { return false }

  Log.line("seqstrip: the capture is also the output")
  true
}
