// The fast way to feed a Stripper. A reviewer only needs `feed`'s claim.
part of stripper

const not_parameters = ascii_set("\x1b\x07\r\n")

// Does what `feed_bytewise` does, but takes each run of text, parameters or payload all at once.
// Only the byte after a run goes through the state machine.
pub fn Stripper.feed(edit self, chunk: [u8], edit out: List<u8>) {
  tested claim same as Stripper.feed_bytewise

  var at = 0
  while at < chunk.size {
    rest = chunk[at..]
    var run = 0
    match @mode {
      :text => {
        run = rest.find_or_end(introducer)
        out.extend(rest[..run])
      }
      :parameters(_) => run = rest.find_in_or_end(not_parameters)
      :payload(remaining) => {
        // The last byte ends the blob, so it's left for the state machine.
        run = min(remaining - 1, rest.size)
        @mode = :payload(remaining - run)
      }
      :introduced | :blob | :length(_) => {}
    }

    @position += run
    at += run
    if at == chunk.size { return }

    @feed_byte(chunk[at], edit out)
    at += 1
  }
}
