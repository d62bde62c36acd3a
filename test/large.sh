#!/bin/sh
# Pipes a capture of more than 4 GiB through the built program, $PROGRAM, and checks its text, its
# counts and an offset that doesn't fit in 32 bits.
set -eu

# Prints the line $2, $1 times.
repeat() { yes "$2" | head -c $(($1 * (${#2} + 1))); }

lines=10000000
payload=4300000000
line=$(printf '\033Tbuild\007$ make \033C1;32\007ok\033C0\007 \033B3:\033C\007\033[K\033M1;1\007')
text=$(printf '$ make ok \033[K')
header=$(printf '\033B%s:' $payload)

{
  repeat $lines "$line"
  printf %s "$header"
  head -c $payload /dev/zero
  repeat $lines 'A stretch of ordinary text, with no sequences.'
  printf '\033Tcut'
} | { "$PROGRAM" --counts 2> err || echo "exit $?" >> err; } | cksum > sum

{
  repeat $lines "$text"
  repeat $lines 'A stretch of ordinary text, with no sequences.'
} | cksum | diff - sum

offset=$((lines * (${#line} + 1) + ${#header} + payload + lines * 47))
diff - err <<END
cursor $lines
colour $((2 * lines))
title $lines
blob $((lines + 1))
other 0
seqstrip: dropped a sequence cut off at the end: 5 bytes from offset $offset
exit 1
END
