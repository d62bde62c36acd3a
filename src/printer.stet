// Writes the text to standard output a chunk at a time, with or without its NULs.
import io
import ./padding

pub type Printer { pub readonly drops_nul: Bool, mode: padding.Mode = :plain }

pub fn Printer.new(drops_nul: Bool) -> Printer { Printer { drops_nul } }

pub fn Printer.print(edit self, text: [u8]) {
  if @drops_nul { io.write_stdout(padding.drop(edit @mode, text)) } else { io.write_stdout(text) }
}

// Prints anything that's still held back, once there's no more text.
pub fn Printer.finish(self) {
  ending = padding.ending(@mode)
  if not ending.is_empty() { io.write_stdout(ending) }
}
