# Notes

## Open questions about the spec
None.

## Rules that must always hold
1. I get, byte for byte, what the one-byte-at-a-time state machine gives for my capture.
2. Where my capture is split into chunks never changes the text, the list or the report.
3. Bytes outside any sequence are never lost, reordered or altered.
4. Every sequence is removed, and counted once under its class. None is left in the output.
5. A sequence that's cut off at the end of the file is dropped and reported, and never shown as text.
6. I never lose a line break, unless it's in a blob's payload.
7. Exit code 0 or 1 means that all of the text or the list, and all of the report, was written.
8. My capture never has its own text or list written into it.
9. `--list all` accounts for every removed byte exactly once: its stretches never overlap, and
   cutting them out of my capture leaves exactly the stripped text.
10. The list agrees with the report: each class has as many rows as its count, and so do the broken
    sequences.
11. Whatever a capture holds, it can't forge a row or a field, or put a control byte into a field.

## Other rules
- A capture is bytes. It needn't be UTF-8, and line endings aren't converted.
- An introducer that's the capture's last byte counts as a sequence that was cut off.
- Text is written as it's read, so a read that fails leaves the text before it in the output. With
  `--list`, it leaves the rows of the pieces that ended before it, and no `cut` row.
- A broken sequence has only ended once the byte that breaks it is read, so its row waits for that.
- If `--list` is given more than once, the kinds add up. Their names are in lower case, with no
  spaces around them.
- A file is read up to the size that it had at the start. If it becomes shorter, that's a failed
  read. But standard input that's been partly read, or is open for writing too, is read like a pipe:
  up to wherever it turns out to end.
- `seqstrip capture > capture` is refused, but the shell has emptied the capture by then.
