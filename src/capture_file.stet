// Opens a capture's file, and tells later whether it has changed.
import io

// `first` is how the file was before any of it was read.
pub type CaptureFile { pub readonly file: io.File, pub readonly first: io.Stat }

// True if every read of the capture has agreed with `contents`.
pub spec fn is_capture(opened: CaptureFile?, contents: [u8]) -> Bool {
  if opened is some(found) {
    io.holds(found.file.name, contents)
  } else {
    every io.stdin() returned input { io.holds(input.name, contents) }
  }
}

// Returns none for standard input, unless that's redirected from a file.
pub fn open(path: Path?) -> CaptureFile? {
  claim never uses files except [io.open, io.open_stdin, io.File.stat]
  claim if fails {
    io.open failed _ or io.open_stdin failed _ or io.File.stat failed _
  }

  // It's the capture that was asked for.
  claim if succeeds {
    if path is some(named) {
      result is some(opened) and opened.file.name == named.display()
    } else {
      any io.open_stdin() returned file { file?.name == result?.file.name }
    }
  }

  claim if succeeds and result is some(opened) {
    any io.File.stat(file) returned stat { file.name == opened.file.name and stat == opened.first }
  }

  file = if path is some(name) { io.open(name) } else { try io.open_stdin() }
  first = file.stat()
  CaptureFile { file, first }
}

// True if it's a regular file, and its size or its time isn't what it was. This asks the open file
// and not its name, so renaming or removing it isn't a change.
pub fn CaptureFile.has_changed(self) -> Bool {
  claim if @first.kind is not :file { succeeds and not result }
  claim if succeeds and @first.kind is :file {
    any io.File.stat(file) returned now {
      file.name == @file.name
        and result == not (now.size == @first.size and now.modified == @first.modified)
    }
  }

  if @first.kind is not :file { return false }
  now = @file.stat()
  now.size != @first.size or now.modified != @first.modified
}

// The failure of a read that finds the file shorter than it was. std/io has no reason of its own
// for that, and an `io.Reader` gives `:busy`, so the cores do too.
pub fn found_shorter(file: io.File) -> io.Error { file.error(:busy) }

pub fn is_found_shorter(read_failure: io.Error) -> Bool { read_failure.reason is :busy }
