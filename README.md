# seqstrip
Strips control sequences from a captured terminal log, and prints the text that's left. It handles
each chunk as it arrives, so a capture of any size takes about 1 MB of memory.

    stet build -o tmp/seqstrip
    printf '\033Tbuild\007$ make \033C32\007ok\033B3:abc\n' | tmp/seqstrip --counts

That prints `$ make ok`, and on standard error:

    cursor 0
    colour 1
    title 1
    blob 1
    other 0

`seqstrip [--counts] [FILE]` reads standard input if FILE is missing or is `-`.

| Exit code | Meaning |
|-|-|
| 0 | Every sequence was whole |
| 1 | Some were broken or cut off. The rest of the capture was still stripped and printed |
| 2 | The command line is wrong, or the capture couldn't be read |
| 3 | The text couldn't be written. If its reader went away, the code is 141 |

## The format
| Sequence | Class |
|-|-|
| `ESC M` parameters `BEL` | cursor |
| `ESC C` parameters `BEL` | colour |
| `ESC T` parameters `BEL` | title |
| `ESC B` length `:` payload | blob |
| `ESC`, any other ASCII letter, parameters, `BEL` | other |

ESC is the byte 0x1B, and BEL is 0x07. Parameters are any number of bytes other than ESC, BEL, CR
and LF. A length is a decimal number below 10^18, and the payload is exactly that many bytes, of any
value. An ESC that's followed by neither a letter nor another ESC is ordinary text.

A sequence is *broken* if it meets a byte that can't continue it, such as a line break in its
parameters. It's dropped up to that byte. A sequence that's broken, or cut off by the end of the
capture, is always reported on standard error, with its offset in bytes from 0.

## What's proved
- Copying in bulk gives the same text, counts and offsets as the one-byte-at-a-time state machine
  (src/machine.stet), for every chunk.
- If the capture doesn't change while it's read, and no read or write fails, the command prints
  exactly the machine's text for the whole capture, wherever its reads are split. The counts and
  offsets that it has gathered don't depend on the splits either.
- Of the machine (src/guarantees.stet):
  - Bytes outside any sequence are kept, unaltered and in order.
  - A whole sequence or blob adds no text, and is counted once, under its class.
  - One that's cut off at any point adds no text and isn't counted, and its offset is known.
  - A line break is kept unless it's in a payload.
  - No sequence, or start of one, is left in the text.

## What's only tested
- The options, the exit codes, and printing the counts and the reports of damage.
- Just which bytes of a broken sequence are dropped, and that it's reported. Tests compare these,
  and all the rest, with a separate parser (src/model.tests).
- A capture of more than 4 GiB, through the built program (test/large.sh).

It's checked at run time that a capture is at most 64 PiB.

## Speed
    stet build bench/main.stet -o tmp/bench && tmp/bench

That times both loops on 64 MiB captures in memory. These figures are for one core with AVX2. The
command itself stripped a cached 4 GB file, with a sequence every 40 bytes, in 3 seconds.

| Capture | Bytewise | Bulk |
|-|-:|-:|
| Plain text | 0.5 GB/s | 14 GB/s |
| A title every 200 bytes of text | 0.5 GB/s | 3.5 GB/s |
| A colour every 20 bytes of text | 0.4 GB/s | 2.2 GB/s |
| A cursor move every 2 bytes of text | 0.3 GB/s | 1.2 GB/s |
| Mostly blobs | 0.5 GB/s | 31 GB/s |
| Only `ESC [`, over and over | 0.5 GB/s | 0.7 GB/s |
