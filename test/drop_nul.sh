#!/bin/sh
# Tests --drop-nul on the built program, $PROGRAM, with captures that go to several cores.
set -eu

# Prints the line $2, $1 times, with a NUL for each _.
repeat() { yes "$2" | head -n "$1" | tr _ '\000'; }

# Runs the program, and adds its exit code to what it says in the file err.
run() {
  code=0
  "$PROGRAM" --counts "$@" 2> err || code=$?
  echo "exit $code" >> err
}

# Each line has 37 bytes, so chunks end at every place in one. The capture ends in an ESC and NULs.
lines=300000
line=$(printf 'su_do\033C_1\007__\033B2:__\033__T\033__[\033B1_x\033_\033[_')
{ repeat $lines "$line"; printf '\033\000\000'; } > capture
{ repeat $lines "$(printf 'sudo\033_T\033[x\033_\033[')"; printf '\033\000'; } > expected

# The report is the one that the capture gets without the option.
run capture > /dev/null
mv err expected_err
check() {
  run --drop-nul "$@" > out
  cmp expected out
  diff expected_err err
}

for STET_CORES in 1 2 3 8; do
  export STET_CORES
  check capture
  check < capture
  for block in 4097 1000000; do dd if=capture bs=$block 2> /dev/null | check; done
done
unset STET_CORES

# The output has nothing left to strip.
"$PROGRAM" out > again
cmp out again

run --drop-nul capture | head -c 1 > /dev/null
echo 'exit 141' | diff - err

if [ -w /dev/full ]; then
  run --drop-nul capture > /dev/full
  grep -qx 'exit 3' err
fi

# The file becomes shorter while the full pipe holds the program back, and now ends in an ESC and a
# NUL. That's a failed read, which leaves the text before it and no bare ESC.
run --drop-nul capture | {
  dd bs=1 count=1 2> /dev/null
  dd of=capture bs=1 count=0 seek=$((37 * 250000 + 20)) 2> /dev/null
  cat
} > out
{ head -n 250000 expected; printf 'sudo\033\000'; } | cmp - out
grep -qx 'exit 2' err

# More than 4 GiB of padding inside a word. It's a hole, so it takes no space on the disk.
hole=4300000000
printf su > capture
dd of=capture bs=1 count=0 seek=$((2 + hole)) 2> /dev/null
printf 'do\033Tcut' >> capture
printf sudo > expected
run capture > /dev/null
mv err expected_err
grep -q "5 bytes from offset $((hole + 4))" expected_err
check capture
cat capture | check
