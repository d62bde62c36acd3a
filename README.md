# seqstrip
Strips control sequences from a captured terminal log, and prints the text that's left. It handles
each chunk as it arrives, so a capture of any size takes only a few MB of memory.

    stet build -o tmp/seqstrip
    printf '\033Tbuild\007$ make \033C32\007ok\033B3:abc\n' | tmp/seqstrip --counts

That prints `$ make ok`, and on standard error:

    cursor 0
    colour 1
    title 1
    blob 1
    other 0

`seqstrip [--counts] [FILE]` reads standard input if FILE is missing or is `-`.

| Exit code | Meaning |
|-|-|
| 0 | Every sequence was whole |
| 1 | Some were broken or cut off. The rest of the capture was still stripped and printed |
| 2 | The command line is wrong, or the capture couldn't be read |
| 3 | The text couldn't be written. If its reader went away, the code is 141 |

## The format
| Sequence | Class |
|-|-|
| `ESC M` parameters `BEL` | cursor |
| `ESC C` parameters `BEL` | colour |
| `ESC T` parameters `BEL` | title |
| `ESC B` length `:` payload | blob |
| `ESC`, any other ASCII letter, parameters, `BEL` | other |

ESC is the byte 0x1B, and BEL is 0x07. Parameters are any number of bytes other than ESC, BEL, CR
and LF. A length is a decimal number below 10^18, and the payload is exactly that many bytes, of any
value. An ESC that's followed by neither a letter nor another ESC is ordinary text.

A sequence is *broken* if it meets a byte that can't continue it, such as a line break in its
parameters. It's dropped up to that byte. A sequence that's broken, or cut off by the end of the
capture, is always reported on standard error, with its offset in bytes from 0.

## What's proved
The proofs are about the one-byte-at-a-time state machine (src/machine.stet). That the command's
fast code agrees with it is only tested.
- Running the machine over a capture in chunks gives the same text, counts and offsets wherever the
  chunks are split.
- Of the machine (src/guarantees.stet):
  - Bytes outside any sequence are kept, unaltered and in order.
  - A whole sequence or blob adds no text, and is counted once, under its class.
  - One that's cut off at any point adds no text and isn't counted, and its offset is known.
  - A line break is kept unless it's in a payload.
  - No sequence, or start of one, is left in the text.
- In the fast code too, no index is out of range, and the command changes no file but its output.

## What's only tested
- Copying in bulk gives the same text, counts and offsets as the machine, and so does stripping a
  chunk ahead of its turn. These are the two `tested` claims.
- The command prints the whole capture's text, in order, however its reads are split and its cores
  are scheduled. A read that fails leaves just the text before it.
- The options, the exit codes, and printing the counts and the reports of damage.
- Just which bytes of a broken sequence are dropped, and that it's reported. Tests compare these,
  and all the rest, with a separate parser (src/model.tests).
- A capture of more than 4 GiB, through the built program (test/large.sh).

It's checked at run time that a capture is at most 64 PiB, and that the fast code's sizes and counts
are possible ones.

## Speed
    stet build bench/record.stet -o tmp/record && tmp/record 8000 > tmp/capture

That makes up 8 GB of logs, build output, screen redraws and blobs. These times are for stripping it
with `--counts` and discarding the text, on four cores with AVX-512.

| Input | Time | Memory |
|-|-:|-:|
| A cached file | 0.5 s | 4.5 MB |
| The same with only AVX2 | 0.8 s | |
| The same on one core | 1.9 s | |
| A pipe from `cat`, where the pipe itself is the limit | 4.4 s | 2.5 MB |
| A pipe whose writer uses `splice` | 1.6 s | 2.5 MB |

A file of 4 MiB or more is stripped on up to eight cores, which take about 0.5 MB each. Other
standard input gets up to two after its first 4 MiB. `STET_CORES=1` keeps it to one, which can be
faster if every core is already busy.

    stet build bench/main.stet -o tmp/bench && tmp/bench

That times the two loops on one core, with 64 MiB captures in memory. The bulk figures include
copying each chunk into its buffer, as a read would.

| Capture | Bytewise | Bulk |
|-|-:|-:|
| The sessions above | 0.4 GB/s | 7.6 GB/s |
| Plain text | 0.7 GB/s | 8.9 GB/s |
| A title every 200 bytes of text | 0.6 GB/s | 4.6 GB/s |
| A colour every 20 bytes of text | 0.4 GB/s | 7.1 GB/s |
| A cursor move every 2 bytes of text | 0.3 GB/s | 6.7 GB/s |
| Mostly blobs | 0.6 GB/s | 10 GB/s |
| Only `ESC [`, over and over | 0.4 GB/s | 4.7 GB/s |
