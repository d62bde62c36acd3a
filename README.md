# seqstrip
seqstrip makes recorded terminal sessions readable, for audits or training. Such a recording, called
a *capture*, is full of control sequences that move the cursor, change the colour, set the title or
carry embedded data. seqstrip removes those, and prints the text and the line breaks that are left.
It knows one family of sequences, which The format describes, and that family isn't ANSI's. A
capture of any size takes only a few MB of memory.

## Stripping a capture
Run these commands from the top of the project. They build the program, make a small capture, strip
it into a text file, and show that file.

    stet build -o tmp/seqstrip
    printf '\033Tbuild\007$ make \033C32\007ok\033B3:abc\n' > tmp/session.cap
    tmp/seqstrip tmp/session.cap > tmp/session.txt
    cat tmp/session.txt

The text file holds the one line `$ make ok`.

The whole command line is `seqstrip [--counts] [--drop-nul | --list KINDS] [FILE]`. The program
reads standard input if FILE is missing or is `-`, and it prints the text as the capture arrives.
`--drop-nul` and `--list` each have a section below. `--counts`, or `-c`, reports on standard error
how many sequences of each class were removed. For the capture above, it reports this:

    cursor 0
    colour 1
    title 1
    blob 1
    other 0

The program can't strip a capture in place, and refuses to run if its output is redirected to the
capture's own file. If standard error is redirected there, it exits with 2 and writes nothing
anywhere. A terminal may be both the input and the output. See Limits for what these checks miss.

## Exit codes
| Exit code | Meaning |
|-|-|
| 0 | Every sequence was whole. |
| 1 | Some were broken or cut off. The rest of the capture was still stripped and printed. |
| 2 | The command line is wrong, or the capture couldn't be read, changed, or is also an output. |
| 3 | The text, the list or the report couldn't be written. |
| 102 | A thread couldn't be started, or memory ran out. The output is incomplete, with no report. |
| 141 | The output's reader went away, as it does after `\| head`. |

Only a capture of 4 MiB or more needs threads, and the open files that go with them. If it stops
with 102, as it can under `ulimit -n 12` or a limit on processes, `STET_CORES=1` gets through.

## The format
| Sequence | Class |
|-|-|
| `ESC M` parameters `BEL` | cursor |
| `ESC C` parameters `BEL` | colour |
| `ESC T` parameters `BEL` | title |
| `ESC B` length `:` payload | blob |
| `ESC`, any other ASCII letter, parameters, `BEL` | other |

ESC is the byte 0x1B, and BEL is 0x07. Parameters are any number of bytes other than ESC, BEL, CR
and LF. A length is a decimal number below 10^18, and the payload is exactly that many bytes, of any
value. An ESC that's followed by neither a letter nor another ESC is ordinary text.

A sequence is *broken* if it meets a byte that can't continue it, such as a line break in its
parameters. It's dropped up to that byte. A sequence that's broken, or cut off by the end of the
capture, is always reported on standard error, with its offset in bytes from 0.

## If reading goes wrong
A read that fails, as when a terminal hangs up or a connection is reset, ends the capture there. The
text or the list, and the report, are what the bytes before it would get as a whole capture. Then
comes the failure's message, and the exit code is 2. If no byte was read, there's only the message.
If the report can't be written, that's a failed write.

A regular file, whether it's named or given by `< file`, is read up to the size that it had at the
start. If its size or its modification time is different when reading ends, the output and the
report for what was read are followed by `seqstrip: the capture changed while it was read`, and the
exit code is 2. Renaming or removing it isn't a change. Standard input that's been partly read, or
is open for writing too, is read like a pipe: up to wherever it turns out to end, with no such
check.

## Leaving out NUL padding
`--drop-nul` leaves NULs (0x00) out of the text, such as those that serial consoles and telnet pad
it with. Every other byte stays. Sequences are found first, with the NULs still in place, so
standard error and the exit code are as they'd be without it. It can't be used with `--list`.

There's one exception, so that the output never holds a sequence. `ESC NUL T x BEL` is text, but
without its NUL it would be a title. So one NUL stays after an ESC that would otherwise be followed
by a letter, by another ESC or by the end of the output. `grep` still calls such output binary.

## Listing what was removed
`--list KINDS` prints, in place of the text, a row for each removed piece of those kinds, in the
capture's order. Standard error and the exit code are as they'd be without it. With `--list all`,
the capture above gives:

    0	8	1	1	title	build
    15	5	1	8	colour	32
    22	7	1	10	blob	abc

KINDS is `all`, or any of these, joined by commas:

| Kind | The piece | Its content |
|-|-|-|
| `cursor`, `colour`, `title` | A whole sequence of that class | The parameters |
| `other` | The same | The letter and the parameters |
| `blob` | The same | The payload |
| `broken` | What's dropped of a broken sequence, without the byte that breaks it | All after its ESC |
| `cut` | A sequence that's cut off by the capture's end | All after its ESC |

A row has six fields, with tabs between them:
1. The offset of the piece's ESC in the capture, from 0.
2. Its whole size in bytes.
3. The line of the stripped text where it stood, from 1. Only an LF that's kept begins a line.
4. The column there: 1 plus the bytes of text before it on that line.
5. Its kind.
6. The first 200 bytes of its content, and then `\...` if there are more. A backslash is written
   `\\`, and a byte outside 0x20 to 0x7E as `\x` and two lower-case hex digits.

## Limits
- Captures are taken to have no ANSI sequences. ANSI's `ESC M` and `ESC c` look like the start of
  ours, so the text after one is dropped as a broken sequence, often to the line's end. If a BEL
  comes later on that line, they make a whole sequence, which isn't reported as damage.
- A blob's length is trusted. If it's wrongly too large, the text after the payload is dropped with
  it. That too is a whole sequence and not damage, unless the capture ends first.
- The capture is protected only from output and messages that are redirected straight to it, where
  the system shows that. So it isn't protected through a pipe, as in `seqstrip cap | tee -a cap`, or
  on a system without /proc. Nor is it protected if the program may open too few files to look:
  under `ulimit -n 6`, `seqstrip cap >> cap` writes into the capture. A wrong command line, or
  `--help`, is answered wherever the output and the messages go.
- A change that keeps both the file's size and its time is missed, and can give a mix of its old and
  new text.
- Input must be a stream of bytes. If standard input is a socket that delivers packets, a packet
  over 4,096 bytes can be cut unnoticed.

## What's proved, and what's only tested
For a capture under 4 MiB, it's proved that you get exactly its text with every sequence removed,
and a true report of what was removed or damaged. That holds wherever the reads split the capture.
For a capture of any size, it's proved that `--list` shows exactly what was removed. Reading the
command line, and keeping the output out of the capture, are only tested.

**For a large capture, it isn't proved that the whole text and the report are right.** Cores take
turns at its chunks, and the proofs cover each turn, but not that the turns add up. A capture is
*large* from 4 MiB, and otherwise *small*. With `STET_CORES=1`, a named file of any size is handled
as a small one, though that choice isn't proved, and a long pipe on standard input is still large.
`--list` has no such gap, at any size.

The proofs of the text, the list and the report take it that the command line was accepted, that
the capture doesn't change as it's read, and that no write fails. All the proofs rely on the claims
of Stet's standard library, including those for its vector instructions.

### Proved
- **The text** of a small capture, and of the first 4 MiB of a longer pipe, is exactly what a state
  machine gives by reading one byte at a time. That machine keeps the bytes outside any sequence,
  unaltered and in order, and every line break that isn't in a payload. It drops whole, broken and
  cut-off sequences, and leaves no sequence, or start of one, in the text.
- **The report** of a small capture counts each whole sequence once, under its class. It gives the
  number of broken ones, and the offsets of the first of those and of one that's cut off. Unless a
  read failed or the file changed, the exit code is 1 if there was such damage, and otherwise 0.
- **`--drop-nul`** takes nothing but NULs out of a small capture's text, and makes no sequence. The
  only NULs left are the single ones that prevent that. The report and the exit code are the same.
- **The list** has exactly one row for each piece of the chosen kinds, in order and with the fields
  above. The pieces never overlap, cutting them all out of the capture leaves exactly the text, and
  they agree with the counts. No capture can forge a row or a field, or put a control byte in one.
  The report and the exit code are those of the capture, whichever kinds are chosen.
- **A failed read** of a small capture, or with `--list`, leaves exactly the output and the report
  of the bytes before it, if there were any. A failed read or write, even of the report, exits with
  2, 3 or 141, and never with 0 or 1. That the cores pass one on is only tested.
- **A regular file** of any size only gets exit code 0 or 1 if the size and the time that are found
  when reading ends are those that were found on opening it. What was read is reported either way.
- **In each turn at a large capture,** a core prints the right text for one chunk, going on from
  the state that it was handed, and hands on the right state. That chunk is the file's next bytes,
  or what the core has just read from the pipe.
- **The program** writes to no file but standard output and standard error. Its stripping of a chunk
  always ends, and doesn't panic on a capture of up to 64 PiB.

### Checked on every run
The program stops if a capture is over 64 PiB. On several cores, it also checks that each chunk of a
file starts where the last one ended, and that the last ends at the file's size.

### Only tested
- On a large capture, the cores take their turns in order and from the right state, so that the
  whole text and the report are right, with or without `--drop-nul`. If a read or a write fails,
  they all stop, and a failed read leaves the text and the report of just the bytes before it.
  Tests try many schedules, and captures of over 4 GiB.
- A file's size is found rightly, and so the right captures count as large.
- The options are parsed rightly, and a capture is refused just when it's also an output.
- Each failure gets the right message, and the right one of the codes 2, 3 and 141. That includes
  a file that changed, and what's printed for it. Renaming or removing a file isn't a change.
- A row doesn't wait for later input, and only the start of a long piece is kept in memory.
- The shortcuts that make the program fast are taken most of the time.

Tests also compare the text, the counts, the offsets and the list with a separate parser.

## Speed
This command makes up 8 GB of logs, build output, screen redraws and blobs.

    stet build bench/record.stet -o tmp/record && tmp/record 8000 > tmp/capture

These times are for stripping that capture with `--counts` and discarding the text, on four cores
with AVX-512.

| Input | Time | Memory |
|-|-:|-:|
| A cached file | 0.5 s | 4.5 MB |
| The same with only AVX2 | 0.8 s | |
| The same on one core | 1.9 s | |
| A pipe from `cat`, where the pipe itself is the limit | 4.4 s | 2.5 MB |
| A pipe whose writer uses `splice` | 1.6 s | 2.5 MB |

A file of 4 MiB or more is stripped on up to eight cores, which take about 0.5 MB each. Other
standard input gets up to two after its first 4 MiB. `STET_CORES=1` keeps it to one, which can be
faster if every core is already busy.

With `--drop-nul`, the cached file takes 0.7 s and 6 MB, or 1.7 s with only AVX2, and the pipe from
`cat` takes about as long as without it. Text with a NUL just after an ESC is filtered a byte at a
time, so a capture that's full of those takes about 2 s for each GB.

`--list` uses one core. That capture has 283 million pieces, and takes 18 s and 2.5 MB with
`--list all`, or 10 s with `--list broken`. One with a piece in every byte takes about 4 MB.

    stet build bench/main.stet -o tmp/bench && tmp/bench

That command times the bytewise and the bulk loop on one core, with 64 MiB captures in memory. The
bulk figures include copying each chunk into its buffer, as a read would.

| Capture | Bytewise | Bulk |
|-|-:|-:|
| The sessions above | 0.4 GB/s | 7.6 GB/s |
| Plain text | 0.7 GB/s | 8.9 GB/s |
| A title every 200 bytes of text | 0.6 GB/s | 4.6 GB/s |
| A colour every 20 bytes of text | 0.4 GB/s | 7.1 GB/s |
| A cursor move every 2 bytes of text | 0.3 GB/s | 6.7 GB/s |
| Mostly blobs | 0.6 GB/s | 10 GB/s |
| Only `ESC [`, over and over | 0.4 GB/s | 4.7 GB/s |

## Working on the code
`stet prove` proves the claims, and `stet test --scripts` runs the tests, along with the scripts in
test/ that try the built program. NOTES.md has the rules that a change must keep.

| Job | Files in src/ |
|-|-|
| The command | main, options, own_output, capture_file |
| Printing the text | text_output, one_core, relay and turns (for several cores), printer, output |
| Stripping | machine (the definition), stripper, bulk, blocks, guessing, vectors |
| Dropping NULs | padding |
| Printing the list | list_output, lister, rows |
| Ending a run | outcome, fault, report, conclusion |

The files below only specify and prove, and none of their code runs. They, the other spec functions
and the parser in src/model.tests are kept apart from the code that they check, even where they look
like copies of it, so that one slip can't change both.

| File in src/ | What it says |
|-|-|
| capture_spec, guarantees | They say what the machine makes of a capture, and what that ensures. |
| padding_spec | It says what `--drop-nul` makes of a whole text. |
| pieces_spec, list_spec | They say which pieces are removed, and what `--list` prints for them. |
| progress | It gives the machine's run as one value, which can be split and joined. |
| lookahead | It models the block code a byte at a time, and shows that this agrees with that run. |
| marks | It shows that the block code's masks agree with that model. |
