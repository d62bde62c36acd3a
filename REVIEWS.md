# Reviews

## 2027-01-07, at 5a06b6e
**No bug found.**

### What was tried
- About 1,600 made-up captures, 600 of them 4 to 9 MiB, against a separate parser written from
  README.md. Each ran plain, with `--drop-nul` and with `--list all`, as a file, a redirect and a
  pipe, with `STET_CORES` from 1 to 64. They had damage at the chunks' edges, long runs of NULs, and
  captures inside blobs. The output, the report and the exit code always matched.
- Links, odd file names, deleted files, named pipes, sockets, terminals, closed and non-blocking
  streams, a full device, slow readers and writers, signals, and the program piped into itself.
- Files that were shortened, added to, rewritten, replaced or removed as they were read.
- A blob of 5 GB, and 128 MiB each of 14 awkward patterns. The slowest was `--list all` on nothing
  but ESCs, at 8 s. No file took more than 7 MB.

### For the owner to decide
Each of these was seen. They look deliberate or hard to avoid, but could hurt a user.

1. **Through a pipe, a capture can still get its own text,** though rule 8 in NOTES.md says never.
   On a capture of 21 MB, `cat capture | seqstrip >> capture` fed on its own output until a limit
   stopped it at 400 MB. `seqstrip capture | tee -a capture` adds the text once, and
   `cat capture | seqstrip > capture` left an empty file. Both exit with 0. Should the rule speak
   only of output that's redirected straight to a capture that the program was given?
2. **Damage can remove text with exit code 0 and no report.** A wrong length does, as README.md
   says: `ESC B13:abc$ rm -rf /`, which should have had 3, loses the command. So does an ANSI
   `ESC M` with a bell later on its line: `a ESC M kept? BEL b` gives `ab`. README.md says that such
   text is dropped as a broken sequence, which would be reported. Is that acceptable for an audit?
3. **A failed read loses the report of damage before it,** though README.md says that a broken
   sequence is "always reported". A capture that began `a ESC T lost text LF`, and was shortened
   halfway, gave the line `a`, exit code 2 and only "it's busy". `--counts` printed nothing. A
   terminal that hangs up, or a connection that's reset, is a failed read too, so a live session can
   end this way. Should the report so far be printed?
4. **A log that's rotated as it's read can lose text with exit code 0.** A capture with 9 MB of text
   was emptied and then grown back to its size with NULs, as happens when its recorder goes on
   writing at the old offset. `--drop-nul` printed 0.9 MB and no warning. Should a change be
   reported?
5. **`--drop-nul` can leave a NUL,** which is the open question in NOTES.md. On `a ESC NUL T b LF`,
   `grep` still says only "binary file matches", which is what the ticket wanted to end.
6. **Standard error isn't checked against the capture.** `seqstrip -c capture 2>> capture` adds the
   counts to it. `seqstrip capture >> capture 2>&1` is refused, but the refusal is added to the
   capture, and with `1<> capture 2>&1` it overwrites the first 41 bytes. Should rule 8 cover these?
