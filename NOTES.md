# Notes

## Open questions about the spec
None.

## Rules that must always hold
1. I get, byte for byte, what the one-byte-at-a-time state machine gives for my capture, less any
   NULs that `--drop-nul` leaves out.
2. Where my capture is split into chunks never changes the text, the list or the report.
3. Bytes outside any sequence are never lost, reordered or altered. `--drop-nul` takes out nothing
   but NULs, and nothing takes their place.
4. Every sequence is removed, and counted once under its class. None is left in the output, and
   dropping NULs never makes one there.
5. A sequence that's cut off at the end of the file is dropped and reported, and never shown as text.
6. I never lose a line break, unless it's in a blob's payload.
7. Exit code 0 or 1 means that all of the text or the list, and all of the report, was written.
8. Nothing is written into my capture by standard output or standard error that's redirected
   straight to it, where the system shows that. Only a wrong command line, or `--help`, is answered
   wherever they go.
9. `--list all` accounts for every removed byte exactly once: its stretches never overlap, and
   cutting them out of my capture leaves exactly the stripped text.
10. The list agrees with the report: each class has as many rows as its count, and so do the broken
    sequences.
11. Whatever a capture holds, it can't forge a row or a field, or put a control byte into a field.
12. The report and the exit code for my capture are the same with `--drop-nul` as without it.
13. Whatever was dropped from the bytes that were read is reported, even if a read then fails.
14. Exit code 0 or 1 means that my capture file's size and time didn't change while it was read.

## Other rules
- A capture is bytes. It needn't be UTF-8, and line endings aren't converted.
- An introducer that's the capture's last byte counts as a sequence that was cut off.
- A broken sequence has only ended once the byte that breaks it is read, so its row waits for that.
- If `--list` is given more than once, the kinds add up. Their names are in lower case, with no
  spaces around them.
- `--drop-nul` leaves one NUL after an ESC that would otherwise be followed by a letter, by another
  ESC or by the end of the output, even if a failed read is what ends it. The ESC is printed at
  once, and the NUL when what follows is known.
- If a file changed and a read of it failed too, the failure's message comes first, and then the
  change's. But a read that only found the file shorter has no message of its own.
- If a file's size and time can't be found when reading ends, that's a failed read.
- `seqstrip capture > capture` and `seqstrip capture 2> capture` are refused, but the shell has
  emptied the capture by then.
