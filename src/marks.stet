// Ties the block code's masks to the bytewise model in lookahead.stet. None of this runs.
part of stripper

// True if the scan and its buffer hold what the model has seen. The buffer is untouched from a
// block after the text, and that covers any sequence that's still open.
spec fn Scan.is_right(self, buffer: [u8]) -> Bool {
  @source.to + block_size <= @source.from <= @at < buffer.size == @source.bytes.size
    and @sequences <= @at
    and @not_colours <= @at
    and @titles <= @at
    and @others <= @at
    and @source.seen(@at).is_clear
    and @open == Int(@source.seen(@at).is_open)
    and @source.seen(@at).started == started(@sequences, @not_colours, @titles, @others)
    and @end == @source.seen(@at).text.size
    and buffer[..@end] == @source.seen(@at).text
    and every i in @end + block_size..buffer.size { buffer[i] == @source.bytes[i] }
}

spec fn started(sequences: Int, not_colours: Int, titles: Int, others: Int) -> Counts {
  Counts {
    cursor: not_colours - titles - others,
    colour: sequences - not_colours,
    title: titles,
    other: others,
  }
}

// What the masks say of a block, whose first `size` bytes are read.
spec data Marks {
  size: Int,
  was_open: Bool,
  inside: u64,  // the bytes after which a sequence is open
  kept: u64,
  starts: u64,
  not_colours: u64,
  titles: u64 = 0,
  others: u64 = 0,
}

spec fn Marks.is_open_at(self, k: Int) -> Bool {
  if k == 0 { @was_open } else { has_bit(@inside, k - 1) }
}

// True if each mask's bit for this byte is what the model would make it.
spec fn Marks.fit(self, k: Int, byte: u8, next: u8) -> Bool {
  is_read = k < @size
  is_open = @is_open_at(k)
  starts = is_read and not is_open and lookahead.is_start(byte, next)
  (if is_read { not lookahead.is_obstacle(is_open, byte, next) })
    and (if is_read {
      has_bit(@inside, k) == (starts or is_open and byte != terminator)
    })
    and has_bit(@kept, k) == (is_read and not is_open and not starts)
    and has_bit(@starts, k) == starts
    and has_bit(@not_colours, k) == (starts and next != 'C')
    and has_bit(@titles, k) == (starts and next == 'T')
    and has_bit(@others, k) == (starts and next != 'C' and next != 'T' and next != 'M')
}

spec fn Marks.count_at_most(self, lanes: Int, limit: Int) -> Bool {
  require 0 <= lanes <= block_size

  count_ones(@starts, lanes) <= limit
    and count_ones(@not_colours, lanes) <= limit
    and count_ones(@titles, lanes) <= limit
    and count_ones(@others, lanes) <= limit
}

// If each bit is right, then so are the text and the counts that come from the first `lanes` bits.
proof fn marks_are_seen(source: Source, at: Int, block: Block, marks: Marks, lanes: Int) {
  require source.from <= at, at + block_size < source.bytes.size
  require 0 <= marks.size <= block_size, 0 <= lanes <= block_size
  require source.seen(at).is_clear, source.seen(at).is_open == marks.was_open
  require every k in 0..block_size { block[k] == source.bytes[at + k] }
  require every k in 0..block_size { marks.fit(k, block[k], source.bytes[at + k + 1]) }

  spec before = source.seen(at)
  spec after = source.seen(at + min(lanes, marks.size))
  spec added = started(
    count_ones(marks.starts, lanes),
    count_ones(marks.not_colours, lanes),
    count_ones(marks.titles, lanes),
    count_ones(marks.others, lanes),
  )
  claim after.is_clear and after.is_open == marks.is_open_at(min(lanes, marks.size))
  claim after.text == before.text + filters.selected(block, marks.kept, lanes)
  claim after.started == before.started.plus(added)
  claim marks.count_at_most(lanes, min(lanes, marks.size))

  decreases lanes

  if lanes > 0 {
    marks_are_seen(source, at, block, marks, lanes - 1)
    prove marks.fit(lanes - 1, block[lanes - 1], source.bytes[at + lanes])
  }
}

proof fn plain_block_is_seen(source: Source, at: Int, size: Int) {
  require source.from <= at, 0 <= size, at + size < source.bytes.size, not source.seen(at).is_open
  require every i in at..at + size { source.bytes[i] != introducer }
  claim source.seen(at + size) == lookahead.Seen {
    ..source.seen(at),
    text: source.seen(at).text + source.bytes[at..at + size],
    settled: at + size,
  }

  decreases size

  if size > 0 { plain_block_is_seen(source, at, size - 1) }
}

// The same, for a whole block and in the code's terms.
proof fn block_is_seen(scan: Scan, buffer: [u8], block: Block, next: Block, marks: Marks) {
  require scan.is_right(buffer), scan.at + block_size < buffer.size
  require every k in 0..block_size { block[k] == buffer[scan.at + k] }
  require every k in 0..block_size { next[k] == buffer[scan.at + 1 + k] }
  require 0 <= marks.size <= block_size, marks.was_open == (scan.open == 1)
  require every k in 0..block_size { marks.fit(k, block[k], next[k]) }

  spec after = scan.source.seen(scan.at + marks.size)
  claim after.is_clear and after.is_open == marks.is_open_at(marks.size)
  claim marks.count_at_most(block_size, marks.size)
  claim after.text == buffer[..scan.end] + filters.selected(block, marks.kept, block_size)
  claim after.started == started(
    scan.sequences + marks.starts.count_ones(),
    scan.not_colours + marks.not_colours.count_ones(),
    scan.titles + marks.titles.count_ones(),
    scan.others + marks.others.count_ones(),
  )

  marks_are_seen(scan.source, scan.at, block, marks, block_size)
}

// The addition in `strip_block` marks each byte that's read while a sequence is open.
proof fn carry_runs_through(parameters: u64, starts: u64, open: u64) {
  require open <= 1, parameters & starts == 0

  spec reached = (parameters +% ((starts <<% 1) | open)) ^ parameters
  claim has_bit(reached, 0) == (open == 1)
  claim every k in 1..block_size {
    has_bit(reached, k)
      == (has_bit(starts, k - 1) or has_bit(reached, k - 1) and has_bit(parameters, k - 1))
  }
}

// Works through the arithmetic of `strip_block`, which its conditions have to repeat.
proof fn carried_marks_fit(
  block: Block,
  next: Block,
  open: u64,
  starts: u64,
  parameters: u64,
  obstacles: u64,
  marks: Marks,
) {
  spec carried = parameters +% ((starts <<% 1) | open)
  spec ends = carried & ~parameters
  spec dropped = (carried ^ parameters) | starts
  spec before_obstacle = ~obstacles & (obstacles -% 1)
  spec blocked = mask_of(block, introducer) & (mask_of(next, 'B') | mask_of(next, introducer))

  require open <= 1, marks.was_open == (open == 1)
  require every k in 0..block_size { has_bit(starts, k) == lookahead.is_start(block[k], next[k]) }
  require every k in 0..block_size { has_bit(parameters, k) == machine.is_parameter(block[k]) }
  require parameters & starts == 0
  require obstacles == (ends & ~mask_of(block, terminator)) | blocked
  require marks.size == masks.first_set_bit(obstacles), marks.inside == dropped & ~ends
  require marks.kept == ~dropped & before_obstacle, marks.starts == starts & before_obstacle
  require marks.not_colours == marks.starts & ~mask_of(next, 'C')
  require marks.titles == marks.starts & mask_of(next, 'T')
  require marks.others == marks.not_colours & ~marks.titles & ~mask_of(next, 'M')

  claim every k in 0..block_size { marks.fit(k, block[k], next[k]) }
  claim if marks.size < block_size {
    (ends >> marks.size) & 1 == Int(marks.is_open_at(marks.size))
  }

  spec reached = carried ^ parameters
  spec size = marks.size
  carry_runs_through(parameters, starts, open)

  prove every k in 0..block_size { has_bit(before_obstacle, k) == (k < size) }

  prove every k in 0..block_size {
    if k <= size { marks.is_open_at(k) == has_bit(reached, k) }
  }
}
