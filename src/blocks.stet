// Strips 64 bytes at a time, with no branch for each sequence. Arithmetic on a block's masks finds
// the bytes that are in sequences, and the rest are packed.
part of stripper

// After this many bytes with no sequence, it's quicker to look for the next introducer and copy.
const stretch_size = 8 * block_size

// A chunk is too large for the first-level cache.
const prefetch_distance = 1024

// How much of a chunk was stripped, and what it held.
data Taken { size: Size, text_size: Size, removed_by_class: [Int; 5] }

spec fn Taken.progress(self, text: [u8]) -> Progress {
  Progress { text, position: @size, sequence_start: @size, removed: counts_of(@removed_by_class) }
}

// Progress through a buffer. A sequence is counted at its introducer, in the counts that it takes
// the fewest instructions to keep.
data Scan {
  at: Size,       // where to read
  end: Size,      // where to write
  open: u64 = 0,  // 1 if `at` is in a sequence, and otherwise 0
  sequences: Size = 0,
  not_colours: Size = 0,
  titles: Size = 0,
  others: Size = 0,
  source: ProofOnly<Source>,
}

// True if there's a block to read, and the byte after it, which may be a class letter.
inline fn Scan.has_block(self, buffer: [u8]) -> Bool { @at + block_size < buffer.size }

// Copies blocks until one has an introducer.
inline fn Scan.copy_text(edit self, edit buffer: [u8]) {
  proved require @is_right(buffer) and @open == 0
  claim @is_right(buffer) and @source == old @source and @at >= old @at

  while @has_block(buffer) {
    invariant @is_right(buffer) and @open == 0 and @source == old @source and @at >= old @at

    buffer.prefetch(@at + prefetch_distance)
    block = block_at(buffer, @at)
    if mask_of(block, introducer) != 0 { break }
    proof plain_block_is_seen(@source, @at, block_size)
    for k in 0..block_size { buffer[@end + k] = block[k] }
    @at += block_size
    @end += block_size
  }
}

// Strips a block whose only sequences are whole cursor moves and colours, as most are. For any
// other, it does nothing and returns false.
inline fn Scan.strip_usual_block(edit self, edit buffer: [u8]) -> Bool {
  proved require @is_right(buffer) and @has_block(buffer)
  claim never panics
  claim @is_right(buffer) and @source == old @source
  claim @at == old @at + if result { block_size } else { 0 }

  buffer.prefetch(@at + prefetch_distance)
  block = block_at(buffer, @at)
  next = block_at(buffer, @at + 1)
  introducers = mask_of(block, introducer)
  terminators = mask_of(block, terminator)
  controls = masks.bitmask_x64(k => block[k] <= introducer)
  not_colours = masks.bitmask_x64(k => (block[k] == introducer) & (next[k] != 'C'))
  unusual = masks.bitmask_x64(k => (block[k] == introducer) & (next[k] != 'C') & (next[k] != 'M'))

  // If introducers and terminators take turns, this has the bits from each introducer up to its
  // terminator. They do if the introducers turn out to be the only control bytes in it.
  inside = terminators -% introducers -% @open
  if unusual != 0 or (inside & controls) != introducers { return false }

  spec marks = Marks {
    size: block_size,
    was_open: @open == 1,
    inside,
    kept: ~(inside | terminators),
    starts: introducers,
    not_colours,
  }

  prove every k in 0..block_size { marks.fit(k, block[k], next[k]) }
  proof block_is_seen(self, buffer, block, next, marks)

  @sequences += introducers.count_ones()
  @not_colours += not_colours.count_ones()
  @end = filters.append_selected_u8(block, ~(inside | terminators), edit buffer, @end)
  @open = inside >> 63
  @at += block_size
  true
}

// Strips any block. If it has a blob or damage, this stops there and returns false.
inline fn Scan.strip_block(edit self, edit buffer: [u8]) -> Bool {
  proved require @is_right(buffer) and @has_block(buffer)
  claim never panics
  claim @is_right(buffer) and @source == old @source
  claim if result { @at == old @at + block_size }

  buffer.prefetch(@at + prefetch_distance)
  block = block_at(buffer, @at)
  next = block_at(buffer, @at + 1)
  introducers = mask_of(block, introducer)
  terminators = mask_of(block, terminator)
  parameters = ~(introducers | terminators | mask_of(block, '\n') | mask_of(block, '\r'))
  starts = introducers & masks.bitmask_x64(k => (next[k] | 0x20) -% 'a' < 26)

  // A bit that's added after each start is carried through the parameters, to the byte after them.
  carried = parameters +% ((starts <<% 1) | @open)
  ends = carried & ~parameters
  dropped = (carried ^ parameters) | starts
  obstacles =
    (ends & ~terminators) | (introducers & (mask_of(next, 'B') | mask_of(next, introducer)))
  before_obstacle = ~obstacles & (obstacles -% 1)

  counted = starts & before_obstacle
  not_colours = counted & ~mask_of(next, 'C')
  titles = counted & mask_of(next, 'T')
  others = not_colours & ~titles & ~mask_of(next, 'M')
  size = masks.first_set_bit(obstacles)

  spec marks = Marks {
    size,
    was_open: @open == 1,
    inside: dropped & ~ends,
    kept: ~dropped & before_obstacle,
    starts: counted,
    not_colours,
    titles,
    others,
  }

  proof carried_marks_fit(block, next, @open, starts, parameters, obstacles, marks)
  proof block_is_seen(self, buffer, block, next, marks)

  @sequences += counted.count_ones()
  @not_colours += not_colours.count_ones()
  @titles += titles.count_ones()
  @others += others.count_ones()
  @end = filters.append_selected_u8(block, ~dropped & before_obstacle, edit buffer, @end)

  if size < block_size {
    @open = (ends >> size) & 1
    @at += size
    return false
  }

  @open = (dropped & ~ends) >> 63
  prove @open == Int(has_bit(marks.inside, 63))
  @at += block_size
  true
}

// Strips text and whole sequences, starting at `from`, which is outside any sequence, and writes
// the text at `to`. It stops before a blob, before damage, or near the end.
inline fn strip_blocks(edit buffer: [u8], from: Size, to: Size) -> Taken {
  proved require to + block_size <= from < buffer.size
  claim never panics
  claim terminates
  claim result.text_size <= result.size <= buffer.size - from
  claim every count in result.removed_by_class { 0 <= count <= result.size }
  claim buffer[from + result.size..] == (old buffer)[from + result.size..]

  // Going on from here, the state machine ends up as if it had read these bytes too.
  claim result.progress(buffer[..to + result.text_size]).after((old buffer)[from + result.size..])
    == Progress { text: (old buffer)[..to] }.after((old buffer)[from..])

  spec source = Source { bytes: buffer, from, to }
  var scan = Scan { at: from, end: to, source: proof_only(source) }
  while scan.has_block(buffer) {
    invariant scan.is_right(buffer) and scan.source == source
    invariant to <= scan.end <= scan.at and from <= scan.at <= buffer.size
    invariant scan.sequences <= scan.at and scan.not_colours <= scan.at
    invariant scan.titles <= scan.at and scan.others <= scan.at

    sequences_before = scan.sequences
    start = scan.at
    var is_usual = scan.at + stretch_size < buffer.size
    if is_usual {
      for i in 0..stretch_size / block_size {
        invariant scan.is_right(buffer) and scan.source == source
        invariant scan.at == start + i * block_size and to <= scan.end <= scan.at
        invariant scan.sequences <= scan.at and scan.not_colours <= scan.at

        if not scan.strip_usual_block(edit buffer) {
          is_usual = false
          break
        }
      }
    }

    if not is_usual {
      if not scan.strip_block(edit buffer) { break }
    } else if scan.sequences == sequences_before and scan.open == 0 {
      scan.copy_text(edit buffer)
    }
  }

  proof lookahead.agrees_with_machine(source, scan.at)
  proof lookahead.counts_are_possible(source, scan.at)
  cursors = scan.not_colours - scan.titles - scan.others
  colours = scan.sequences - scan.not_colours
  var removed_by_class = [cursors, colours, scan.titles, 0, scan.others], stop = scan.at

  // Leave a sequence that hasn't ended to the state machine. It hasn't been overwritten, since the
  // text is at least a block behind it.
  if scan.open != 0 {
    proof lookahead.open_sequence_is_intact(source, scan.at)
    prove buffer[..stop][source.seen(scan.at).settled] == introducer
    stop = buffer[..stop].find_last(introducer) else panic("an open sequence has an introducer")
    letter = buffer.get(stop + 1) else panic("an open sequence has a class letter")
    removed_by_class[Int(machine.class_of(letter))] -= 1
  }

  prove stop == source.seen(scan.at).settled
  prove counts_of(removed_by_class) == source.removed(scan.at)
  if scan.end - to > stop - from { panic("stripping adds no bytes") }
  Taken { size: stop - from, text_size: scan.end - to, removed_by_class }
}
