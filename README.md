# seqstrip
seqstrip makes recorded terminal sessions readable, for audits or training. Such a recording, called
a *capture*, is full of control sequences that move the cursor, change the colour, set the title or
carry embedded data. seqstrip removes those, and prints the text and the line breaks that are left.
It knows one family of sequences, which The format describes, and that family isn't ANSI's. A
capture of any size takes only a few MB of memory.

## Stripping a capture
Run these commands from the top of the project. They build the program, make a small capture, strip
it into a text file, and show that file.

    stet build -o tmp/seqstrip
    printf '\033Tbuild\007$ make \033C32\007ok\033B3:abc\n' > tmp/session.cap
    tmp/seqstrip tmp/session.cap > tmp/session.txt
    cat tmp/session.txt

The text file holds the one line `$ make ok`.

The whole command line is `seqstrip [--counts] [--drop-nul | --list KINDS] [FILE]`. The program
reads standard input if FILE is missing or is `-`, and it prints the text as the capture arrives.
`--drop-nul` and `--list` each have a section below. `--counts`, or `-c`, reports on standard error
how many sequences of each class were removed. For the capture above, it reports this:

    cursor 0
    colour 1
    title 1
    blob 1
    other 0

The program can't strip a capture in place, and refuses to run if its output is redirected to the
capture's own file. If standard error is redirected there, it exits with 2 and writes nothing
anywhere. A terminal may be both the input and the output. See Limits for what these checks miss.

## Exit codes
| Exit code | Meaning |
|-|-|
| 0 | Every sequence was whole. |
| 1 | Some were broken or cut off. The rest of the capture was still stripped and printed. |
| 2 | The command line is wrong, or the capture couldn't be read, changed, or is also an output. |
| 3 | The text, the list or the report couldn't be written. |
| 102 | A thread couldn't be started, or memory ran out. The output is incomplete, with no report. |
| 141 | The output's reader went away, as it does after `\| head`. |

Only a capture of 4 MiB or more needs threads, and the open files that go with them. If it stops
with 102, as it can under `ulimit -n 12` or a limit on processes, `STET_CORES=1` gets through.

## The format
| Sequence | Class |
|-|-|
| `ESC M` parameters `BEL` | cursor |
| `ESC C` parameters `BEL` | colour |
| `ESC T` parameters `BEL` | title |
| `ESC B` length `:` payload | blob |
| `ESC`, any other ASCII letter, parameters, `BEL` | other |

ESC is the byte 0x1B, and BEL is 0x07. Parameters are any number of bytes other than ESC, BEL, CR
and LF. A length is a decimal number below 10^18, and the payload is exactly that many bytes, of any
value. An ESC that's followed by neither a letter nor another ESC is ordinary text.

A sequence is *broken* if it meets a byte that can't continue it, such as a line break in its
parameters. It's dropped up to that byte. A sequence that's broken, or cut off by the end of the
capture, is always reported on standard error, with its offset in bytes from 0.

## If reading goes wrong
A read that fails, as when a terminal hangs up or a connection is reset, ends the capture there. The
text or the list, and the report, are what the bytes before it would get as a whole capture. Then
comes the failure's message, and the exit code is 2. If no byte was read, there's only the message.
If the report can't be written, that's a failed write.

A regular file, whether it's named or given by `< file`, is read up to the size that it had at the
start. If its size or its modification time is different when reading ends, the output and the
report for what was read are followed by `seqstrip: the capture changed while it was read`, and the
exit code is 2. Renaming or removing it isn't a change. Standard input that's been partly read, or
is open for writing too, is read like a pipe: up to wherever it turns out to end, with no such
check.

## Leaving out NUL padding
`--drop-nul` leaves NULs (0x00) out of the text, such as those that serial consoles and telnet pad
it with. Every other byte stays. Sequences are found first, with the NULs still in place, so
standard error and the exit code are as they'd be without it. It can't be used with `--list`.

There's one exception, so that the output never holds a sequence. `ESC NUL T x BEL` is text, but
without its NUL it would be a title. So one NUL stays after an ESC that would otherwise be followed
by a letter, by another ESC or by the end of the output. `grep` still calls such output binary.

## Listing what was removed
`--list KINDS` prints, in place of the text, a row for each removed piece of those kinds, in the
capture's order. Standard error and the exit code are as they'd be without it. With `--list all`,
the capture above gives:

    0	8	1	1	title	build
    15	5	1	8	colour	32
    22	7	1	10	blob	abc

KINDS is `all`, or any of these, joined by commas:

| Kind | The piece | Its content |
|-|-|-|
| `cursor`, `colour`, `title` | A whole sequence of that class | The parameters |
| `other` | The same | The letter and the parameters |
| `blob` | The same | The payload |
| `broken` | What's dropped of a broken sequence, without the byte that breaks it | All after its ESC |
| `cut` | A sequence that's cut off by the capture's end | All after its ESC |

A row has six fields, with tabs between them:
1. The offset of the piece's ESC in the capture, from 0.
2. Its whole size in bytes.
3. The line of the stripped text where it stood, from 1. Only an LF that's kept begins a line.
4. The column there: 1 plus the bytes of text before it on that line.
5. Its kind.
6. The first 200 bytes of its content, and then `\...` if there are more. A backslash is written
   `\\`, and a byte outside 0x20 to 0x7E as `\x` and two lower-case hex digits.

## Limits
- Captures are taken to have no ANSI sequences. ANSI's `ESC M` and `ESC c` look like the start of
  ours, so the text after one is dropped as a broken sequence, often to the line's end. If a BEL
  comes later on that line, they make a whole sequence, which isn't reported as damage.
- A blob's length is trusted. If it's wrongly too large, the text after the payload is dropped with
  it. That too is a whole sequence and not damage, unless the capture ends first.
- The capture is protected only from output and messages that are redirected straight to it, where
  the system shows that. So it isn't protected through a pipe, as in `seqstrip cap | tee -a cap`, or
  on a system without /proc. Nor is it protected if the program may open too few files to look:
  under `ulimit -n 6`, `seqstrip cap >> cap` writes into the capture. A wrong command line, or
  `--help`, is answered wherever the output and the messages go.
- A change that keeps both the file's size and its time is missed, and can give a mix of its old and
  new text.
- Input must be a stream of bytes. If standard input is a socket that delivers packets, a packet
  over 4,096 bytes can be cut unnoticed.

## What's proved
**For a large capture, it isn't proved that the whole text and the report are right.** Cores take
turns at its chunks, and the proofs cover each turn, but not that the turns add up. A capture is
*large* from 4 MiB, and otherwise *small*. With `STET_CORES=1`, a named file of any size is handled
as a small one, though that choice isn't proved, and a long pipe on standard input is still large.
`--list` has no such gap, at any size.

The proofs of the text, the list and the report take it that the capture doesn't change as it's
read. All the proofs rely on the claims of Stet's standard library, including those for its vector
instructions.

**Of the one-byte-at-a-time state machine** (src/machine.stet, with claims in src/guarantees.stet):
- Bytes outside any sequence are kept, unaltered and in order.
- A whole sequence or blob adds no text, and is counted once, under its class.
- One that's cut off at any point adds no text and isn't counted, and its offset is known.
- A broken one is dropped up to the byte that breaks it, and counted as broken. The text and the
  other counts are as if it had never been there, and the first one's offset is known.
- A line break is kept unless it's in a payload.
- No sequence, or start of one, is left in the text.

**Of the fast code** (`strip` in src/bulk.stet, `Guess.new` and `settle_guess` in src/guessing.stet):
- Copying in bulk gives the machine's text, counts and offsets, wherever the chunks are split.
- So does stripping a chunk ahead of its turn, whatever it guessed. A guess that's turned down
  changes no count or offset.
- It always ends, and doesn't panic on a capture of up to 64 PiB.

**Of the command** (src/main.stet, src/capture_file.stet, src/report.stet), once it has accepted the
command line and found that the capture isn't also the output:
- For a small capture, it prints exactly the machine's text, less any NULs that `--drop-nul` leaves
  out, however its reads are split, unless a write fails. The same goes for the first 4 MiB of a
  longer pipe.
- Once all of a small capture's text is printed, standard error gets exactly its counts, if they're
  asked for, and its reports of broken and cut-off sequences. Unless a read failed or the file
  changed, the exit code is 1 if there's such a report, or else 0. If standard error won't take
  them, that's a failed write.
- If a read of a small capture fails, its text and its report are exactly those of the bytes before
  that read. The report is only left out if there were none.
- A failed read or write exits with 2, 3 or 141, and never with 0 or 1. Which of the three it gets
  is only tested. For a large capture, it's also only tested that the cores pass a failure on.
- For a regular file of any size, it exits with 0 or 1 only if the size and the time that it finds
  when reading ends are those that it found on opening the file. What was read is still reported.
- It writes to no file but standard output and standard error.

**Of `--drop-nul`** (src/padding.stet and src/printer.stet, with claims in src/padding_spec.stet),
wherever the text is split into chunks:
- It takes out nothing but NULs. Every other byte is kept, unaltered and in order, and none is
  added.
- It makes no sequence, or start of one, and the only NULs left are the single ones that prevent it.
- A small capture gets the same report and exit code with the option as without it.

**Of the list** (src/pieces_spec.stet, src/list_spec.stet, src/rows.stet), for a capture of any size:
- It's exactly one row for each piece of the chosen kinds, in order and with the fields above,
  however the reads are split, unless a write fails. If a read fails, the list and the report are
  exactly those of the bytes before it.
- The pieces never overlap, and cutting them all out of the capture leaves exactly the text.
- Each class has as many pieces as its count, and so do the broken sequences. The report and the
  exit code are exactly those of the capture, whichever kinds are chosen, unless a read or a write
  fails or the file changes.
- Whatever a piece holds, its row is one line of six fields, and no field has a control byte.

**Of each core, on a large capture** (src/relay.stet):
- Whatever it prints is the machine's text for one chunk, going on from the state that it was
  handed, and it hands on the machine's state after that chunk. With `--drop-nul`, it drops that
  text's NULs in the same way, and hands on whether one is being held back.
- For a file, the chunk is the file's next bytes from that state's offset. For a pipe, it's what
  the core has just read, and the core prints each chunk once, before it reads another.

## What's checked at run time
- On several cores, each chunk of a file starts where the last one ended, and the last ends at the
  file's size.
- A capture is at most 64 PiB.

## What's only tested
- Cores take their turns one at a time and in order, start from the right state, and return the
  last one. If a read or a write fails, they all stop, and a failed read leaves the text and the
  report of just the bytes before it. src/relay.tests tries this in many schedules, and
  test/cores.sh and test/pipes.sh try it on the built program.
- With `--drop-nul`, that a large capture's whole text and report are right, including a NUL
  that's held back from one chunk to the next or to the end (src/relay.tests, test/drop_nul.sh).
- The message for a file that changed, what's printed before it, and that renaming or removing a
  file isn't a change (test/changes.sh).
- That a file's size is found rightly, and so which captures count as large.
- That a capture is refused if the output is redirected to its own file, or in silence if standard
  error is, and that others aren't (test/own_output.sh, test/list.sh).
- Parsing the options, telling a failed read from a failed write, and the messages for those.
- That a row doesn't wait for later input, and that only the start of a long piece is kept.
- That guesses are mostly right, and that blocks do most of the work. Only speed depends on these.
- A capture of more than 4 GiB, through the built program (test/large.sh, test/list.sh,
  test/drop_nul.sh).

Tests also compare the text, the counts, the offsets and the list with a separate parser
(src/model.tests).

## How the proof of the fast code fits together
None of these files' code runs.

| File | What it has |
|-|-|
| src/capture_spec.stet | What the machine makes of a whole capture |
| src/progress.stet | The same run as one value, which can be split and joined |
| src/lookahead.stet | A bytewise model of the block code, and why it agrees with that run |
| src/marks.stet | Why the block code's masks agree with that model |

## Speed
    stet build bench/record.stet -o tmp/record && tmp/record 8000 > tmp/capture

That makes up 8 GB of logs, build output, screen redraws and blobs. These times are for stripping it
with `--counts` and discarding the text, on four cores with AVX-512.

| Input | Time | Memory |
|-|-:|-:|
| A cached file | 0.5 s | 4.5 MB |
| The same with only AVX2 | 0.8 s | |
| The same on one core | 1.9 s | |
| A pipe from `cat`, where the pipe itself is the limit | 4.4 s | 2.5 MB |
| A pipe whose writer uses `splice` | 1.6 s | 2.5 MB |

A file of 4 MiB or more is stripped on up to eight cores, which take about 0.5 MB each. Other
standard input gets up to two after its first 4 MiB. `STET_CORES=1` keeps it to one, which can be
faster if every core is already busy.

With `--drop-nul`, the cached file takes 0.7 s and 6 MB, or 1.7 s with only AVX2, and the pipe from
`cat` takes about as long as without it. Text with a NUL just after an ESC is filtered a byte at a
time, so a capture that's full of those takes about 2 s for each GB.

`--list` uses one core. That capture has 283 million pieces, and takes 18 s and 2.5 MB with
`--list all`, or 10 s with `--list broken`. One with a piece in every byte takes about 4 MB.

    stet build bench/main.stet -o tmp/bench && tmp/bench

That times the two loops on one core, with 64 MiB captures in memory. The bulk figures include
copying each chunk into its buffer, as a read would.

| Capture | Bytewise | Bulk |
|-|-:|-:|
| The sessions above | 0.4 GB/s | 7.6 GB/s |
| Plain text | 0.7 GB/s | 8.9 GB/s |
| A title every 200 bytes of text | 0.6 GB/s | 4.6 GB/s |
| A colour every 20 bytes of text | 0.4 GB/s | 7.1 GB/s |
| A cursor move every 2 bytes of text | 0.3 GB/s | 6.7 GB/s |
| Mostly blobs | 0.6 GB/s | 10 GB/s |
| Only `ESC [`, over and over | 0.4 GB/s | 4.7 GB/s |
