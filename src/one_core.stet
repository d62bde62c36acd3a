// Strips a capture on one core, a chunk at a time. relay.stet does the same on several.
import io
import system
import ./capture_spec
import ./outcome { Outcome, is_read_failure, read_part }
import ./output { WriteFailure }
import ./printer { Printer, prints_on }
import ./stripper { Stripper, reads_on }

// True if all that's been printed is what `first` makes of these bytes' text, and that has left it
// as `printer`.
pub spec fn has_printed(bytes: [u8], first: Printer, printer: Printer) -> Bool {
  text = capture_spec.text_of(bytes)
  io.printed() == first.output_for(text) and printer == first.after(text)
}

// Prints the text of each chunk as soon as it's read, until the input ends, a read fails or it has
// read at least `enough` bytes.
pub fn print_text_as_read(
  edit input: io.Reader,
  edit printer: Printer,
  enough: Int = Int.max_value(),
) -> Outcome {
  proved require input.position() == 0 and input.end == system.no_limit
  proved require input.buffered().is_empty()

  spec name = (old input).name
  claim every contents: List<u8> {
    if succeeds and io.holds(name, contents) {
      result.stripper.position <= contents.size
        and (result.stripper.position >= min(enough, contents.size)
          or result.read_failure is not none)
        and has_printed(read_part(result, contents), old printer, printer)
        and result.stripper.has_read(read_part(result, contents))
    }
  }

  // It keeps nothing back. So no byte before a failed read is left out, and other cores can go on
  // reading standard input without this Reader.
  claim if succeeds {
    result.stripper.position == input.position() and input.buffered().is_empty()
  }

  claim if succeeds { is_read_failure(result.read_failure) }
  claim if fails { (fails WriteFailure) and io.write_stdout failed _ }

  var stripper = Stripper(), text = List<u8>()
  while stripper.position < enough {
    invariant input.name == name and input.end == system.no_limit
    invariant stripper.position == input.position() and input.buffered().is_empty()
    invariant every contents: List<u8> {
      if io.holds(name, contents) {
        stripper.position <= contents.size
          and has_printed(contents[..stripper.position], old printer, printer)
          and stripper.has_read(contents[..stripper.position])
      }
    }

    size = input.fill(1) catch e { return Outcome { stripper, read_failure: e } }
    if size == 0 { break }

    spec earlier = stripper
    text.clear()
    chunk = input.buffered()
    if not stripper.has_room(chunk, text) { panic("no capture has 64 PiB") }
    stripper.feed(chunk, edit text)
    prove stripper.position == earlier.position + size
    prove every contents: List<u8> {
      if io.holds(name, contents) {
        contents[..stripper.position] == contents[..earlier.position] + chunk
          and stripper.has_read(contents[..stripper.position])
          and capture_spec.text_of(contents[..stripper.position])
            == capture_spec.text_of(contents[..earlier.position]) + text
      }
    } by {
      if io.holds(name, contents) {
        reads_on(earlier, stripper, contents[..earlier.position], chunk, text)
      }
    }

    prove every contents: List<u8> {
      if io.holds(name, contents) {
        printer.after(text)
            == (old printer).after(capture_spec.text_of(contents[..stripper.position]))
          and (old printer).output_for(capture_spec.text_of(contents[..stripper.position]))
            == (old printer).output_for(capture_spec.text_of(contents[..earlier.position]))
              + printer.output_for(text)
      }
    } by {
      if io.holds(name, contents) {
        prints_on(old printer, capture_spec.text_of(contents[..earlier.position]), text)
      }
    }

    input.skip(size)
    printer.print(text)
  }

  Outcome { stripper }
}
