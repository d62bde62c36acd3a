#!/bin/sh
# Tests --list on the built program, $PROGRAM, with real files, pipes and devices.
set -eu
. "$(dirname "$0")/helpers.sh"

# A capture that's large enough for its text to go to several cores. Each line has 27 bytes.
lines=200000
{ repeat $lines "$(printf 'ab\033C1\007cd\033B3:\t\033\007ef\033Tlost it')"; printf '\033B9:cut'; } > capture
awk -v lines=$lines 'BEGIN {
  for (i = 0; i < lines; i++) {
    printf "%d\t4\t%d\t3\tcolour\t1\n", 27 * i + 2, i + 1
    printf "%d\t7\t%d\t5\tblob\t\\x09\\x1b\\x07\n", 27 * i + 8, i + 1
    printf "%d\t9\t%d\t7\tbroken\tTlost it\n", 27 * i + 17, i + 1
  }
  printf "%d\t7\t%d\t1\tcut\tB9:cut\n", 27 * lines, lines + 1
}' > expected

# Files and pipes give the same rows, and the report is the one that the text gets.
run "$PROGRAM" --counts capture > /dev/null
mv err expected_err
check() {
  run "$PROGRAM" --counts --list all "$@" | cmp expected -
  diff expected_err err
}

check capture
check < capture
for block in 1000 4097 1000000; do dd if=capture bs=$block 2> /dev/null | check; done

run "$PROGRAM" --counts --list title capture | cmp /dev/null -
diff expected_err err

# These failures are reported as they are for the text.
expect_as_text() {
  eval 'run "$PROGRAM"' "$1"
  mv err expected_err
  eval 'run "$PROGRAM" --list all' "$1"
  diff expected_err err
  expect_exit "$2"
}

expect_as_text . 2
expect_as_text '< .' 2
expect_as_text 'capture | head -c 1 > /dev/null' 141
if [ -w /dev/full ]; then expect_as_text 'capture > /dev/full' 3; fi

cp capture original
expect_as_text 'capture >> capture' 2
cmp original capture

# The file becomes shorter while the full pipe holds the program back. That's a failed read, which
# ends the capture there, so the sequence that now ends the file is cut off.
run_during "resize_capture $((27 * 100000 + 20))" "$PROGRAM" --list all capture > out
{ head -n 300002 expected; printf '2700017\t3\t100001\t7\tcut\tTl\n'; } | cmp - out
expect_message 'the capture changed'
expect_exit 2

# A size, an offset and a column that don't fit in 32 bits.
hole=4300000000
add_hole() { resize_capture $(($(wc -c < capture) + hole)); }
printf '\033T' > capture
add_hole
printf '\007' >> capture
add_hole
printf '\033Tcut' >> capture

{
  printf '0\t%s\t1\t1\ttitle\t%s\\...\n' $((hole + 3)) "$(repeat 200 '\x00' | tr -d '\n')"
  printf '%s\t5\t1\t%s\tcut\tTcut\n' $((2 * hole + 3)) $((hole + 1))
} > expected
run "$PROGRAM" --list all capture | diff expected -
expect_exit 1
