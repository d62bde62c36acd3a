#!/bin/sh
# Tests the built program, $PROGRAM, on standard input that's large enough for several cores.
set -eu
. "$(dirname "$0")/helpers.sh"

repeat 1000000 "$(printf 'a \033C1\007line')" > capture
repeat 1000000 'a line' > expected

# However the writer splits it, and however many cores there are.
for cores in 1 2 3 8; do
  for block in 1000 4097 1000000; do
    dd if=capture bs=$block 2> /dev/null | STET_CORES=$cores "$PROGRAM" | cmp expected -
  done
done

# A file that's been partly read goes on from there.
{ dd bs=11 count=1 > /dev/null 2>&1; "$PROGRAM" > out; } < capture
tail -n +2 expected | cmp out -

# Text is still printed as it arrives: this writer doesn't finish until its last line is out.
mkfifo seen
{ cat capture; echo last; cat seen; } | "$PROGRAM" | { grep -q last; : > seen; }

# It ends when its reader goes away, though its input goes on.
yes | run "$PROGRAM" | head -c 20000000 > /dev/null
expect_exit 141
