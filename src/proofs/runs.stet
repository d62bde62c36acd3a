// What the bytewise loop does over each kind of run. `feed_in_bulk`'s proof uses these.
part of stripper

// True if only the mode differs between the two, and that `later` has read `size` more bytes.
spec fn is_further(later: Stripper, earlier: Stripper, size: Int) -> Bool {
  later.position == earlier.position + size
    and later.sequence_start == earlier.sequence_start
    and later.removed_by_class == earlier.removed_by_class
    and later.broken == earlier.broken
    and later.first_broken_at == earlier.first_broken_at
}

proof fn text_is_copied(first: Stripper, chunk: [u8], out: List<u8>, from: Size, to: Size) {
  require from <= to <= chunk.size
  require every i in from..=to { Stripper.feed_bytewise.given(first, chunk, out).reaches(i) }
  require Stripper.feed_bytewise.given(first, chunk, out).after(from).self.mode is :text
  require every i in from..to { chunk[i] != introducer }

  spec before = Stripper.feed_bytewise.given(first, chunk, out).after(from).self
  spec after = Stripper.feed_bytewise.given(first, chunk, out).after(to).self
  claim after.mode is :text and is_further(after, before, to - from)
  claim Stripper.feed_bytewise.given(first, chunk, out).after(to).out
    == Stripper.feed_bytewise.given(first, chunk, out).after(from).out + chunk[from..to]

  decreases to

  if from < to { text_is_copied(first, chunk, out, from, to - 1) }
}

proof fn parameters_are_skipped(first: Stripper, chunk: [u8], out: List<u8>, from: Size, to: Size) {
  require from <= to <= chunk.size
  require every i in from..=to { Stripper.feed_bytewise.given(first, chunk, out).reaches(i) }
  require Stripper.feed_bytewise.given(first, chunk, out).after(from).self.mode is :parameters(_)
  require every i in from..to { not ends_parameters(chunk[i]) }

  spec before = Stripper.feed_bytewise.given(first, chunk, out).after(from).self
  spec after = Stripper.feed_bytewise.given(first, chunk, out).after(to).self
  claim after.mode == before.mode and is_further(after, before, to - from)
  claim Stripper.feed_bytewise.given(first, chunk, out).after(to).out
    == Stripper.feed_bytewise.given(first, chunk, out).after(from).out

  decreases to

  if from < to { parameters_are_skipped(first, chunk, out, from, to - 1) }
}

proof fn payload_is_skipped(
  first: Stripper,
  chunk: [u8],
  out: List<u8>,
  from: Size,
  to: Size,
  remaining: Int,
) {
  require from <= to <= chunk.size
  require every i in from..=to { Stripper.feed_bytewise.given(first, chunk, out).reaches(i) }
  require Stripper.feed_bytewise.given(first, chunk, out).after(from).self.mode is :payload(left)
    and left == remaining
  require to - from < remaining

  spec before = Stripper.feed_bytewise.given(first, chunk, out).after(from).self
  spec after = Stripper.feed_bytewise.given(first, chunk, out).after(to).self
  claim after.mode is :payload(rest) and rest == remaining - (to - from)
  claim is_further(after, before, to - from)
  claim Stripper.feed_bytewise.given(first, chunk, out).after(to).out
    == Stripper.feed_bytewise.given(first, chunk, out).after(from).out

  decreases to

  if from < to {
    payload_is_skipped(first, chunk, out, from, to - 1, remaining)
  }
}

// Text starts at `from`, and then a sequence has its introducer at `start` and terminator at `end`.
proof fn sequence_is_removed(
  first: Stripper,
  chunk: [u8],
  out: List<u8>,
  from: Size,
  start: Size,
  end: Size,
  class: Class,
) {
  require from <= start and start + 2 <= end < chunk.size
  require every i in from..=end + 1 { Stripper.feed_bytewise.given(first, chunk, out).reaches(i) }
  require Stripper.feed_bytewise.given(first, chunk, out).after(from).self.mode is :text
  require every i in from..start { chunk[i] != introducer }
  require chunk[start] == introducer and chunk[end] == terminator
  require machine.step(:introduced, chunk[start + 1]).mode == :parameters(class)
  require every i in start + 2..end { not ends_parameters(chunk[i]) }

  spec before = Stripper.feed_bytewise.given(first, chunk, out).after(from).self
  spec after = Stripper.feed_bytewise.given(first, chunk, out).after(end + 1).self
  claim after.mode is :text and after.position == before.position + (end + 1 - from)
  claim after.sequence_start == before.position + (start - from)
  claim after.broken == before.broken and after.first_broken_at == before.first_broken_at
  claim every i in 0..5 {
    after.removed_by_class[i] == before.removed_by_class[i] + Int(i == Int(class))
  }

  claim Stripper.feed_bytewise.given(first, chunk, out).after(end + 1).out
    == Stripper.feed_bytewise.given(first, chunk, out).after(from).out + chunk[from..start]

  text_is_copied(first, chunk, out, from, start)
  prove Stripper.feed_bytewise.given(first, chunk, out).after(start + 1).self.mode is :introduced
  prove Stripper.feed_bytewise.given(first, chunk, out).after(start + 2).self.mode
    == :parameters(class)
  parameters_are_skipped(first, chunk, out, start + 2, end)
}

// Text starts at `from`, and has an introducer at `start` that begins no sequence.
proof fn stray_introducer_is_kept(
  first: Stripper,
  chunk: [u8],
  out: List<u8>,
  from: Size,
  start: Size,
) {
  require from <= start and start + 2 <= chunk.size
  require every i in from..=start + 2 { Stripper.feed_bytewise.given(first, chunk, out).reaches(i) }
  require Stripper.feed_bytewise.given(first, chunk, out).after(from).self.mode is :text
  require every i in from..start { chunk[i] != introducer }
  require chunk[start] == introducer and machine.step(:introduced, chunk[start + 1]).mode is :text

  spec before = Stripper.feed_bytewise.given(first, chunk, out).after(from).self
  spec after = Stripper.feed_bytewise.given(first, chunk, out).after(start + 2).self
  claim after.mode is :text and after.position == before.position + (start + 2 - from)
  claim after.sequence_start == before.position + (start - from)
  claim after.broken == before.broken and after.first_broken_at == before.first_broken_at
  claim after.removed_by_class == before.removed_by_class
  claim Stripper.feed_bytewise.given(first, chunk, out).after(start + 2).out
    == Stripper.feed_bytewise.given(first, chunk, out).after(from).out
      + chunk[from..start]
      + [introducer, chunk[start + 1]]

  text_is_copied(first, chunk, out, from, start)
  prove Stripper.feed_bytewise.given(first, chunk, out).after(start + 1).self.mode is :introduced
}
