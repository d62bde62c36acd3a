#!/bin/sh
# Gives damaged captures to the built program, $PROGRAM, at the sizes where it goes from one core to
# several. The proofs don't follow the cores' order, so this checks all that comes out.
set -eu
. "$(dirname "$0")/helpers.sh"

# Each line has 32 bytes, with a whole colour, a blob and a title that the line's end breaks.
line=$(printf 'ab\033C1\007cd\033B4:\033C\007\007ef\033Tunfinished!')
large=$((4 << 20))

expect_report() {
  run "$PROGRAM" --counts "$@" > out
  cmp expected out
  diff expected_err err
}

# The capture is $1 bytes of text, then $2 lines, and then a blob that's cut off. $3 is $2 in print.
check() {
  head -c "$1" /dev/zero > expected
  { cat expected; repeat "$2" "$line"; printf '\033B9:cut'; } > capture
  repeat "$2" abcdef >> expected
  cat > expected_err <<END
cursor 0
colour $2
title 0
blob $2
other 0
seqstrip: dropped $3 broken sequences, the first at offset $(($1 + 18))
seqstrip: dropped a sequence cut off at the end: 7 bytes from offset $(($1 + 32 * $2))
exit 1
END

  for STET_CORES in 1 2 3 8; do
    export STET_CORES
    expect_report capture
    expect_report < capture
    cat capture | expect_report
  done
}

# A byte under the size that's large, exactly that size, and a byte over it.
for text in 24 25 26; do check $text 131071 131,071; done

# Standard input is handed over at different places in a line, and chunks end there too.
for text in 1 7 13 20 29; do check $text 200000 200,000; done

# The first damage is in a later chunk, which is stripped on a guess.
check $((large + 300000)) 50000 50,000

# One core gets through where there are too few open files for several.
(
  ulimit -n 12
  STET_CORES=1
  expect_report capture
  cat capture | expect_report
)

# A write that fails is reported, and stops every core.
if [ -w /dev/full ]; then
  run "$PROGRAM" capture > /dev/full
  expect_exit 3
  expect_message 'the output is incomplete'
fi
