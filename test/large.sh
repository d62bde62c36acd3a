#!/bin/sh
# Gives a capture of more than 4 GiB to the built program, $PROGRAM, as a file and through a pipe.
# Checks its text, its counts and an offset that doesn't fit in 32 bits.
set -eu
. "$(dirname "$0")/helpers.sh"

lines=10000000
payload=4300000000
line=$(printf '\033Tbuild\007$ make \033C1;32\007ok\033C0\007 \033B3:\033C\007\033[K\033M1;1\007')
text=$(printf '$ make ok \033[K')
header=$(printf '\033B%s:' $payload)

# The payload is a hole, so it takes no space on the disk.
{ repeat $lines "$line"; printf %s "$header"; } > capture
resize_capture $(($(wc -c < capture) + payload))
{ repeat $lines 'A stretch of ordinary text, with no sequences.'; printf '\033Tcut'; } >> capture

{
  repeat $lines "$text"
  repeat $lines 'A stretch of ordinary text, with no sequences.'
} | cksum > expected_sum

offset=$((lines * (${#line} + 1) + ${#header} + payload + lines * 47))
cat > expected_err <<END
cursor $lines
colour $((2 * lines))
title $lines
blob $((lines + 1))
other 0
seqstrip: dropped a sequence cut off at the end: 5 bytes from offset $offset
exit 1
END

check() {
  run "$PROGRAM" --counts "$@" | cksum | diff expected_sum -
  diff expected_err err
}

check capture
cat capture | check

# Every core stops when the reader goes away.
run "$PROGRAM" < capture | head -c 10000000 > /dev/null
expect_exit 141
