# Notes

## Open questions about the spec
- **Which bytes does the escape family use?** SPEC.md gives only its shape. We chose ESC as the
  introducer, BEL as the terminator, and a decimal length and a colon before a blob's payload.
  README.md has the format. If real captures use other bytes, that choice has to change.
- **What about a sequence that goes wrong before the end of the file?** SPEC.md only covers one that
  the file's end cuts off. We treat a broken one alike: what was read of it is dropped and reported.
  A line break or an introducer breaks it, so that one lost terminator costs at most the rest of a
  line. Text that follows it on that line can't be told from its parameters, and is dropped too.
- **Is an introducer with no class letter a sequence?** We say no, so `ESC [ 3 1 m` is kept whole.
  The exception is an introducer just before another, which is dropped as a broken sequence. If it
  were kept, removing the second sequence could join it to a letter, and make a new sequence.
- **Can a capture have ANSI sequences too?** We assume not. ANSI's `ESC M` and `ESC c` look like the
  start of ours, so the text after one is dropped as a broken sequence, often to the line's end.
- **Should a blob's length have a limit?** We trust it. If damage makes it too large, the text after
  the payload is dropped with it, and the exit code is 0 unless the capture ends first. A limit
  would catch the worst cases, but would break real blobs that are larger.
- **Should it warn about a file that changes as it's read?** Only one that becomes shorter is
  noticed, with the message "it's busy". What's added is left out, and a file that's rewritten in
  place gives a mix of its old and new text, both in silence. A warning would cover those, but would
  also come for every session that's still being recorded.

## Rules that must always hold
1. I get, byte for byte, what the one-byte-at-a-time state machine gives for my capture.
2. Where my capture is split into chunks never changes the output or the report.
3. Bytes outside any sequence are never lost, reordered or altered.
4. Every sequence is removed, and counted once under its class. None is left in the output.
5. A sequence that's cut off at the end of the file is dropped and reported, and never shown as text.
6. I never lose a line break, unless it's in a blob's payload.
7. Exit code 0 or 1 means that all of the text, and all of the report, was written.
8. My capture never has its own text written into it.

## Other rules
- A capture is bytes. It needn't be UTF-8, and line endings aren't converted.
- An introducer that's the capture's last byte counts as a sequence that was cut off.
- Text is written as it's read, so a read that fails leaves the text before it in the output.
- A file is read up to the size that it had at the start. If it becomes shorter, that's a failed
  read. But standard input that's been partly read, or is open for writing too, is read like a pipe:
  up to wherever it turns out to end.
- `seqstrip capture > capture` is refused, but the shell has emptied the capture by then.
