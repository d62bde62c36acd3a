// What the tests of several modules share, apart from the model.

// Control bytes are hard to read, so a sketch has < for the introducer, > for the terminator and _
// for a NUL.
pub fn bytes_of(sketch: Str) -> List<u8> {
  sketch.bytes.replace("<", [0x1b]).replace(">", [0x07]).replace("_", [0])
}

// Feeds the input in chunks of these sizes, and then the rest of it. A chunk can be empty.
pub fn feed_in_chunks(input: [u8], chunk_sizes: [u8], feed: fn([u8])) {
  var at = 0
  for size in chunk_sizes {
    end = min(at + size, input.size)
    feed(input[at..end])
    at = end
  }

  feed(input[at..])
}
