# seqstrip
Strips control sequences from a captured terminal log, and prints the text that's left.

## The format
| Sequence | Class |
|-|-|
| `ESC M` parameters `BEL` | cursor |
| `ESC C` parameters `BEL` | colour |
| `ESC T` parameters `BEL` | title |
| `ESC B` length `:` payload | blob |
| `ESC`, any other ASCII letter, parameters, `BEL` | other |

ESC is the byte 0x1B, and BEL is 0x07. Parameters are any number of bytes other than ESC, BEL, CR
and LF. A length is a decimal number below 10^18, and the payload is exactly that many bytes, of any
value. An ESC that's followed by neither a letter nor another ESC is ordinary text.

A sequence is *broken* if it meets a byte that can't continue it, such as a line break in its
parameters. It's dropped up to that byte. A sequence that's broken, or cut off by the end of the
capture, is always reported on standard error, with its offset in bytes from 0.
