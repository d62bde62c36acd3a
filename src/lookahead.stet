// What the block code does, a byte at a time. Unlike the state machine, it looks at the byte after
// an introducer straight away, counts a sequence as it starts, and can't deal with blobs or damage.
// The block code is proved to match this, and this is proved to match the machine.
import ./machine { introducer, terminator }
import ./progress { Counts, Progress }

// A buffer as it was at first, where reading starts in it, and where the text is written.
pub spec data Source { bytes: List<u8>, from: Int, to: Int } where 0 <= to <= from < bytes.size

pub spec data Seen {
  text: List<u8>,
  settled: Int,           // where the open sequence starts, or else how far it has read
  is_open: Bool = false,  // true if it's in a sequence
  is_clear: Bool = true,  // true if it has met no blob and no damage
  started: Counts = Counts {},
}

pub spec fn is_start(byte: u8, next: u8) -> Bool { byte == introducer and next.is_letter() }

pub spec fn is_obstacle(is_open: Bool, byte: u8, next: u8) -> Bool {
  if is_open {
    byte == introducer or byte == '\n' or byte == '\r'
  } else {
    byte == introducer and (next == 'B' or next == introducer)
  }
}

// What it has seen once it has read up to `at`.
pub spec fn Source.seen(self, at: Int) -> Seen {
  require @from <= at < @bytes.size
  claim @from <= result.settled <= at and result.is_open == (result.settled < at)
  claim @to <= result.text.size <= @to + result.settled - @from
  decreases at

  if at == @from { return Seen { text: @bytes[..@to], settled: at } }
  before = @seen(at - 1)
  byte = @bytes[at - 1]
  next = @bytes[at]
  starts = not before.is_open and is_start(byte, next)
  is_open = starts or before.is_open and byte != terminator
  Seen {
    text: if starts or before.is_open { before.text } else { before.text + [byte] },
    settled: if is_open { before.settled } else { at },
    is_open,
    is_clear: before.is_clear and not is_obstacle(before.is_open, byte, next),
    started: before.started.add(machine.class_of(next), Int(starts)),
  }
}

// The sequences that have ended by `at`.
pub spec fn Source.removed(self, at: Int) -> Counts {
  require @from <= at < @bytes.size

  seen = @seen(at)
  if not seen.is_open { return seen.started }
  seen.started.add(machine.class_of(@bytes[seen.settled + 1]), -1)
}

// Where the state machine has to take over, if this stops at `at`.
pub spec fn Source.handover(self, at: Int) -> Progress {
  require @from <= at < @bytes.size

  size = @seen(at).settled - @from
  Progress { text: @seen(at).text, position: size, sequence_start: size, removed: @removed(at) }
}

pub proof fn open_sequence_is_intact(source: Source, at: Int) {
  require source.from <= at < source.bytes.size, source.seen(at).is_clear, source.seen(at).is_open

  spec start = source.seen(at).settled
  claim is_start(source.bytes[start], source.bytes[start + 1]) and source.bytes[start + 1] != 'B'
  claim every i in start + 1..at { machine.is_parameter(source.bytes[i]) }

  decreases at

  if source.seen(at - 1).is_open { open_sequence_is_intact(source, at - 1) }
}

pub proof fn counts_are_possible(source: Source, at: Int) {
  require source.from <= at < source.bytes.size, source.seen(at).is_clear

  spec removed = source.removed(at)
  claim removed.cursor >= 0 and removed.colour >= 0 and removed.title >= 0 and removed.other >= 0
  claim removed.blob == 0
  claim removed.cursor + removed.colour + removed.title + removed.other
    <= source.seen(at).settled - source.from

  decreases at

  if at > source.from {
    counts_are_possible(source, at - 1)
    if source.seen(at - 1).is_open { open_sequence_is_intact(source, at - 1) }
  }
}

proof fn sequence_is_removed(from: Progress, bytes: [u8], end: Int) {
  require from.mode is :text, 2 <= end < bytes.size, is_start(bytes[0], bytes[1]), bytes[1] != 'B'
  require (every i in 2..end { machine.is_parameter(bytes[i]) }), bytes[end] == terminator
  claim from.after(bytes)
    == Progress {
      ..from,
      position: from.position + end + 1,
      sequence_start: from.position + end + 1,
      removed: from.removed.add(machine.class_of(bytes[1]), 1),
    }.after(bytes[end + 1..])

  spec opened = from.step(bytes[0]).step(bytes[1])
  progress.run_is_taken(opened, bytes[2..], end - 2)
}

// The machine would hold the introducer back for a step, but it comes to the same.
proof fn stray_introducer_is_kept(from: Progress, bytes: [u8]) {
  require from.mode is :text, bytes.size >= 2
  require bytes[0] == introducer, bytes[1] != introducer, not bytes[1].is_letter()

  spec kept = Progress {
    ..from,
    text: from.text + [introducer],
    position: from.position + 1,
    sequence_start: from.position + 1,
  }

  claim from.after(bytes) == kept.after(bytes[1..])
}

// The machine ends up the same whether it reads all the bytes itself or takes over from this.
pub proof fn agrees_with_machine(source: Source, at: Int) {
  require source.from <= at < source.bytes.size, source.seen(at).is_clear
  claim source.handover(at).after(source.bytes[source.seen(at).settled..])
    == Progress { text: source.bytes[..source.to] }.after(source.bytes[source.from..])
  decreases at

  if at > source.from {
    agrees_with_machine(source, at - 1)
    spec before = source.seen(at - 1)
    spec rest = source.bytes[before.settled..]
    if source.seen(at).is_open {
      // Nothing is handed over until the sequence ends.
      prove source.handover(at) == source.handover(at - 1)
    } else if before.is_open {
      open_sequence_is_intact(source, at - 1)
      sequence_is_removed(source.handover(at - 1), rest, at - 1 - before.settled)
    } else if rest[0] == introducer {
      stray_introducer_is_kept(source.handover(at - 1), rest)
    } else {
      prove source.handover(at) == source.handover(at - 1).step(rest[0])
    }
  }
}
