# Reviews
The owner has decided all nine of the questions below. README.md says what holds today.

## 2027-01-07, at 5a06b6e
**No bug found.**

### What was tried
- About 1,600 made-up captures, 600 of them 4 to 9 MiB, against a separate parser written from
  README.md. Each ran plain, with `--drop-nul` and with `--list all`, as a file, a redirect and a
  pipe, with `STET_CORES` from 1 to 64. They had damage at the chunks' edges, long runs of NULs, and
  captures inside blobs. The output, the report and the exit code always matched.
- Links, odd file names, deleted files, named pipes, sockets, terminals, closed and non-blocking
  streams, a full device, slow readers and writers, signals, and the program piped into itself.
- Files that were shortened, added to, rewritten, replaced or removed as they were read.
- A blob of 5 GB, and 128 MiB each of 14 awkward patterns. The slowest was `--list all` on nothing
  but ESCs, at 8 s. No file took more than 7 MB.

### For the owner to decide
Each of these was seen. They look deliberate or hard to avoid, but could hurt a user.

1. **Through a pipe, a capture can still get its own text,** though rule 8 in NOTES.md says never.
   On a capture of 21 MB, `cat capture | seqstrip >> capture` fed on its own output until a limit
   stopped it at 400 MB. `seqstrip capture | tee -a capture` adds the text once, and
   `cat capture | seqstrip > capture` left an empty file. Both exit with 0. Should the rule speak
   only of output that's redirected straight to a capture that the program was given?
2. **Damage can remove text with exit code 0 and no report.** A wrong length does, as README.md
   says: `ESC B13:abc$ rm -rf /`, which should have had 3, loses the command. So does an ANSI
   `ESC M` with a bell later on its line: `a ESC M kept? BEL b` gives `ab`. README.md says that such
   text is dropped as a broken sequence, which would be reported. Is that acceptable for an audit?
3. **A failed read loses the report of damage before it,** though README.md says that a broken
   sequence is "always reported". A capture that began `a ESC T lost text LF`, and was shortened
   halfway, gave the line `a`, exit code 2 and only "it's busy". `--counts` printed nothing. A
   terminal that hangs up, or a connection that's reset, is a failed read too, so a live session can
   end this way. Should the report so far be printed?
4. **A log that's rotated as it's read can lose text with exit code 0.** A capture with 9 MB of text
   was emptied and then grown back to its size with NULs, as happens when its recorder goes on
   writing at the old offset. `--drop-nul` printed 0.9 MB and no warning. Should a change be
   reported?
5. **`--drop-nul` can leave a NUL,** which is the open question in NOTES.md. On `a ESC NUL T b LF`,
   `grep` still says only "binary file matches", which is what the ticket wanted to end.
6. **Standard error isn't checked against the capture.** `seqstrip -c capture 2>> capture` adds the
   counts to it. `seqstrip capture >> capture 2>&1` is refused, but the refusal is added to the
   capture, and with `1<> capture 2>&1` it overwrites the first 41 bytes. Should rule 8 cover these?

## 2027-01-07, a second review, at 392237a
**No bug found.** This one looked where the first didn't, whose six questions still stand.

### What was tried
- Other builds and processors: a release, a build with `--no-avx512`, and a scratch copy that was
  made to see no AVX2. 1,400 made-up captures, 280 of them of about 4 to 6 MiB, were shared among
  these and the plain build. Each ran plain, with `--drop-nul` and with `--list all`, as a file and
  a pipe, against a new parser written from README.md. The output, the report and the exit code
  always matched. Of 64 MiB each of ten awkward patterns, the slowest took 4 s.
- Files that were partly or wholly out of the page cache, sparse files that were shortened as they
  were read, and files in /proc and /sys, whose sizes are wrong.
- Errors put into single reads and writes with `strace`, in about 2,000 runs, and a limit on the
  output's size. Each run that ended gave the right answer, or else the start of it with code 2
  or 3. A write, or a pipe's read, that's told for ever to try again does so for ever.
- A writer and a pager that each paused for 130 s, reads that took 70 s, a reader that left while
  the writer was idle, being stopped and continued, and 4,000 large runs, 16 at a time.
- One or two CPUs, limits on memory and stack, a system without `openat2`, about 25 odd command
  lines, paths with `..` through a link, and a working folder that had been removed.

### For the owner to decide
Each of these was seen, but needs an unusual setting. The numbers go on from the first review's.

7. **If /dev/stdout can't be looked at, a capture isn't protected from its own text.** A comment in
   the code says so, but README.md and rule 8 make no exception. A chroot without /proc is such a
   place, though here it was imitated, with `strace -e inject=readlinkat:error=ENOENT`.
   `seqstrip capture >> capture` then added the text to the capture, and `seqstrip capture > capture`
   left it empty, both with exit code 0 and no message. With `<> capture >> capture`, 13 MB grew
   until a limit stopped it at 205 MB. Should README.md list this as a limit?
8. **A socket that delivers packets can lose text with exit code 0.** With a `SOCK_SEQPACKET` socket
   as standard input, a first packet of 10,000 `x`s gave only 4,096 of them, and no warning. `cat`
   gave all 10,000. Should such input be read whole, refused, or listed as a limit?
9. **If no thread can be started, a large capture stops with code 102,** which README.md doesn't
   list. That's what a limit on processes would do, and it was imitated with
   `strace -e inject=clone:error=EAGAIN`. A pipe of 5.9 MB stopped after about its first 4 MiB with
   "The program ran out of memory", and without the report of its damage. The same capture as a file
   failed too, but was right with `STET_CORES=1`. Should it go on with one core?
