# Notes

## Open questions about the spec
None.

## Rules that must always hold
1. I get, byte for byte, what the one-byte-at-a-time state machine gives for my capture, so bytes
   outside any sequence are never lost, reordered or altered. The one exception is `--drop-nul`,
   which takes out nothing but NULs, and puts nothing in their place.
2. Where my capture is split into chunks never changes the text, the list or the report.
3. Every sequence is removed, and counted once under its class. None is left in the output, and
   dropping NULs never makes one there.
4. Whatever was dropped from the bytes that were read is reported, even if a read then fails. That
   includes a sequence that's cut off at the end, which is never shown as text.
5. I never lose a line break, unless it's in a blob's payload.
6. Exit code 0 or 1 means that all of the text or the list, and all of the report, was written, and
   that my capture file's size and time didn't change while it was read.
7. Nothing is written into my capture by standard output or standard error that's redirected
   straight to it, where the program can see that (README.md's Limits). Only a wrong command line,
   or `--help`, is answered wherever they go.
8. `--list all` accounts for every removed byte exactly once: its stretches never overlap, and
   cutting them out of my capture leaves exactly the stripped text.
9. The list agrees with the report: each class has as many rows as its count, and so do the broken
   sequences.
10. Whatever a capture holds, it can't forge a row or a field, or put a control byte into a field.
11. The report and the exit code for my capture are the same with `--drop-nul` as without it.

## Other rules
- A capture is bytes. It needn't be UTF-8, and line endings aren't converted.
- An introducer that's the capture's last byte counts as a sequence that was cut off.
- A broken sequence has only ended once the byte that breaks it is read, so its row waits for that.
- If `--list` is given more than once, the kinds add up. Their names are in lower case, with no
  spaces around them.
- With `--drop-nul`, an ESC that's followed by NULs is printed at once. A NUL that has to stay after
  it is printed when what follows is known.
- If a file changed and a read of it failed too, the failure's message comes first, and then the
  change's. But a read that only found the file shorter has no message of its own.
- If a file's size and time can't be found when reading ends, that's a failed read.
- `seqstrip capture > capture` and `seqstrip capture 2> capture` are refused, but the shell has
  emptied the capture by then.
