#!/bin/sh
# Tests --drop-nul on the built program, $PROGRAM, with captures that go to several cores.
set -eu
. "$(dirname "$0")/helpers.sh"

# Copies its input, with a NUL for each _.
with_nuls() { tr _ '\000'; }

# Each line has 37 bytes, so chunks end at every place in one. The capture ends in an ESC and NULs.
lines=300000
line=$(printf 'su_do\033C_1\007__\033B2:__\033__T\033__[\033B1_x\033_\033[_')
text=$(printf 'sudo\033_T\033[x\033_\033[')
{ repeat $lines "$line" | with_nuls; printf '\033\000\000'; } > capture
{ repeat $lines "$text" | with_nuls; printf '\033\000'; } > expected

# The report is the one that the capture gets without the option.
run "$PROGRAM" --counts capture > /dev/null
mv err expected_err
check() {
  run "$PROGRAM" --counts --drop-nul "$@" > out
  cmp expected out
  diff expected_err err
}

for STET_CORES in 1 2 3 8; do
  export STET_CORES
  check capture
  check < capture
  for block in 4097 1000000; do dd if=capture bs=$block 2> /dev/null | check; done
done
unset STET_CORES

# The output has nothing left to strip.
"$PROGRAM" out > again
cmp out again

run "$PROGRAM" --counts --drop-nul capture | head -c 1 > /dev/null
echo 'exit 141' | diff - err

if [ -w /dev/full ]; then
  run "$PROGRAM" --counts --drop-nul capture > /dev/full
  expect_exit 3
fi

# The file becomes shorter while the full pipe holds the program back, and now ends in an ESC and a
# NUL. That's a failed read, which leaves the text before it and no bare ESC.
run_during "resize_capture $((37 * 250000 + 20))" "$PROGRAM" --counts --drop-nul capture > out
{ head -n 250000 expected; printf 'sudo\033\000'; } | cmp - out
expect_exit 2

# More than 4 GiB of padding inside a word.
hole=4300000000
printf su > capture
resize_capture $((2 + hole))
printf 'do\033Tcut' >> capture
printf sudo > expected
run "$PROGRAM" --counts capture > /dev/null
mv err expected_err
grep -q "5 bytes from offset $((hole + 4))" expected_err
check capture
cat capture | check
