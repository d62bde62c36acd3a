// The state machine's run, in the form that suits the fast code's proofs: one value holds the text,
// the counts and the offsets, and can start anywhere in a capture.
import ./capture_spec
import ./machine { Class, Mode, Remaining, introducer }

pub spec data Counts {
  cursor: Int = 0,
  colour: Int = 0,
  title: Int = 0,
  blob: Int = 0,
  other: Int = 0,
}

pub spec fn Counts.get(self, class: Class) -> Int {
  match class {
    :cursor => @cursor
    :colour => @colour
    :title => @title
    :blob => @blob
    :other => @other
  }
}

pub spec fn Counts.add(self, class: Class, count: Int) -> Counts {
  Counts {
    cursor: @cursor + if class is :cursor { count } else { 0 },
    colour: @colour + if class is :colour { count } else { 0 },
    title: @title + if class is :title { count } else { 0 },
    blob: @blob + if class is :blob { count } else { 0 },
    other: @other + if class is :other { count } else { 0 },
  }
}

pub spec fn Counts.plus(self, more: Counts) -> Counts {
  Counts {
    cursor: @cursor + more.cursor,
    colour: @colour + more.colour,
    title: @title + more.title,
    blob: @blob + more.blob,
    other: @other + more.other,
  }
}

// A Stripper's fields, and the text that it has given.
pub spec data Progress {
  text: List<u8> = [],
  mode: Mode = :text,
  position: Int = 0,
  sequence_start: Int = 0,
  removed: Counts = Counts {},
  broken: Int = 0,
  first_broken_at: Int? = none,
}

pub spec fn Progress.step(self, byte: u8) -> Progress {
  step = machine.step(@mode, byte)
  is_broken = step.ending is some(:broken)
  Progress {
    text: match step.kept {
      :nothing => @text
      :byte => @text + [byte]
      :introducer_and_byte => @text + [introducer, byte]
    },
    mode: step.mode,
    position: @position + 1,
    sequence_start: match step.mode {
      :text => @position + 1
      :introduced => @position
      else => @sequence_start
    },
    removed: if step.ending is some(:removed(class)) { @removed.add(class, 1) } else { @removed },
    broken: @broken + Int(is_broken),
    first_broken_at: if is_broken and @first_broken_at is none {
      some(@sequence_start)
    } else {
      @first_broken_at
    },
  }
}

pub spec fn Progress.after(self, bytes: [u8]) -> Progress {
  decreases bytes.size

  if bytes.is_empty() { self } else { @step(bytes[0]).after(bytes[1..]) }
}

// True if all that this holds is right for a capture of these bytes.
pub spec fn Progress.is_that_of(self, bytes: [u8]) -> Bool {
  @text == capture_spec.text_of(bytes)
    and @mode == capture_spec.mode_after(:text, bytes)
    and @position == bytes.size
    and @sequence_start
      == (if @mode is :text { bytes.size } else { capture_spec.latest_start(bytes) })
    and (every class: Class {
      @removed.get(class) == capture_spec.count_of(bytes, :removed(class))
    })
    and @broken == capture_spec.count_of(bytes, :broken)
    and (@first_broken_at is none) == (@broken == 0)
    and (if @first_broken_at is some(offset) { offset == capture_spec.first_broken(bytes) })
}

// Adds `rest`, whose offsets count from here.
pub spec fn Progress.then(self, rest: Progress) -> Progress {
  Progress {
    text: @text + rest.text,
    mode: rest.mode,
    position: @position + rest.position,
    sequence_start: @position + rest.sequence_start,
    removed: @removed.plus(rest.removed),
    broken: @broken + rest.broken,
    first_broken_at: if @first_broken_at is none and rest.first_broken_at is some(offset) {
      some(@position + offset)
    } else {
      @first_broken_at
    },
  }
}

pub proof fn follows_the_capture(progress: Progress, before: [u8], chunk: [u8]) {
  require progress.is_that_of(before)
  claim progress.after(chunk).is_that_of(before + chunk)
  decreases chunk.size

  if not chunk.is_empty() {
    follows_the_capture(progress.step(chunk[0]), before + [chunk[0]], chunk[1..])
  }
}

pub proof fn can_be_split(progress: Progress, first: [u8], second: [u8]) {
  claim progress.after(first + second) == progress.after(first).after(second)
  decreases first.size

  if not first.is_empty() { can_be_split(progress.step(first[0]), first[1..], second) }
}

// What came earlier can be added before or after some bytes are read.
pub proof fn can_be_joined(earlier: Progress, progress: Progress, bytes: [u8]) {
  claim earlier.then(progress.after(bytes)) == earlier.then(progress).after(bytes)
  decreases bytes.size

  if not bytes.is_empty() {
    prove earlier.then(progress.step(bytes[0])) == earlier.then(progress).step(bytes[0])
    can_be_joined(earlier, progress.step(bytes[0]), bytes[1..])
  }
}

// What a whole run of text, parameters or payload does.
pub spec fn Progress.after_run(self, run: [u8]) -> Progress {
  require capture_spec.is_run(@mode, run)

  position = @position + run.size
  match @mode {
    :text => Progress { ..self, text: @text + run, position, sequence_start: position }
    :payload(remaining) => Progress { ..self, mode: :payload(remaining - run.size), position }
    else => Progress { ..self, position }
  }
}

// The fast code can take a run at once.
pub proof fn run_is_taken(progress: Progress, bytes: [u8], size: Int) {
  require 0 <= size <= bytes.size, capture_spec.is_run(progress.mode, bytes[..size])
  require if progress.mode is :text { progress.sequence_start == progress.position }
  claim progress.after(bytes) == progress.after_run(bytes[..size]).after(bytes[size..])
}
