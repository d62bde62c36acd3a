// Writes the text to standard output a chunk at a time, with or without its NULs.
import io
import ./output
import ./padding

pub type Printer { pub readonly drops_nul: Bool, mode: padding.Mode = :plain }

// What this prints if it's given `text`, in any chunks.
pub spec fn Printer.output_for(self, text: [u8]) -> [u8] {
  if @drops_nul { padding.text_from(@mode, text) } else { text }
}

// What it has become by then.
pub spec fn Printer.after(self, text: [u8]) -> Printer {
  if @drops_nul { Printer { ..self, mode: padding.mode_after(@mode, text) } } else { self }
}

// Each chunk carries on from the text before it.
pub proof fn prints_on(first: Printer, before: [u8], chunk: [u8]) {
  claim first.after(before + chunk) == first.after(before).after(chunk)
  claim first.output_for(before + chunk)
    == first.output_for(before) + first.after(before).output_for(chunk)

  // With NULs kept there's nothing to show, so this is the whole reason.
  padding.splitting_changes_nothing(first.mode, before, chunk)
}

// What it prints when it's finished.
pub spec fn Printer.ending(self) -> [u8] { padding.ending(@mode) }

// All that a new Printer prints, if it's given this text and is then finished.
pub proof fn prints_all(drops_nul: Bool, text: [u8]) {
  spec first = Printer(drops_nul)
  claim first.output_for(text) + first.after(text).ending()
    == if drops_nul { padding.dropped_from(text) } else { text }
}

pub fn Printer.new(drops_nul: Bool) -> Printer { Printer { drops_nul } }

pub fn Printer.print(edit self, text: [u8]) {
  claim self == (old self).after(text)
  claim if succeeds { io.printed() == (old self).output_for(text) }

  if @drops_nul { output.write(padding.drop(edit @mode, text)) } else { output.write(text) }
}

// Prints anything that's still held back, once there's no more text.
pub fn Printer.finish(self) {
  claim if succeeds { io.printed() == @ending() }
  claim if @ending().is_empty() { succeeds }

  ending = padding.ending(@mode)
  if not ending.is_empty() { output.write(ending) }
}
