# seqstrip
Strips control sequences from a captured terminal log, and prints the text that's left.

## The format
| Sequence | Class |
|-|-|
| `ESC M` parameters `BEL` | cursor |
| `ESC C` parameters `BEL` | colour |
| `ESC T` parameters `BEL` | title |
| `ESC`, any other ASCII letter, parameters, `BEL` | other |

ESC is the byte 0x1B, and BEL is 0x07. Parameters are any number of bytes other than ESC, BEL, CR
and LF. An ESC that's followed by neither a letter nor another ESC is ordinary text.
