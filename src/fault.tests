import system { FakeDisk }
import ./stripper { Stripper }

with Fs, Disk, FileInfo, FileControl = FakeDisk.new()

test "a change doesn't hide a read that failed for another reason" {
  Fs.write_file("capture", "one two")
  opened = capture_file.open("capture")
  Fs.write_file("capture", "one")
  (busy, other) = (io.error("capture", :busy), io.error("capture", :other))
  expect fault_in(Outcome { stripper: Stripper(), read_failure: busy }, opened)
    == Fault { has_changed: true }
  expect fault_in(Outcome { stripper: Stripper(), read_failure: other }, opened)
    == Fault { read_failure: other, has_changed: true }
}

test "a file that can't be looked at when reading ends doesn't pass for unchanged" {
  Fs.write_file("capture", "one two")
  opened = capture_file.open("capture")
  Disk.stat_file.answer_next(:failed(:other))
  expect fault_in(Outcome { stripper: Stripper() }, opened)
    == Fault { read_failure: io.error("capture", :other) }
}
