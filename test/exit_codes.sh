#!/bin/sh
# Tests the exit codes and the messages of the built program, $PROGRAM, on small captures.
set -eu
. "$(dirname "$0")/helpers.sh"

# Bytes that aren't UTF-8 come through as they are.
printf 'a\033C31\007\377\000\r\nb\n' > in
printf 'a\377\000\r\nb\n' > expected
run "$PROGRAM" in > out
expect_exit 0
cmp expected out

run "$PROGRAM" missing > out
expect_exit 2
expect_message 'no such file or folder'

run "$PROGRAM" . > out
expect_exit 2
expect_message folder

if [ -w /dev/full ]; then
  run "$PROGRAM" in > /dev/full
  expect_exit 3
  expect_message 'the output is incomplete'

  # The counts are output too, and only the exit code can say that they were lost.
  run sh -c '"$PROGRAM" --counts in 2> /dev/full' > out
  expect_exit 3
  cmp expected out

  # So is a report of damage. With nothing to report, nothing is lost.
  run sh -c 'printf "a\\033" | "$PROGRAM" 2> /dev/full' > out
  expect_exit 3
  run sh -c '"$PROGRAM" in 2> /dev/full' > out
  expect_exit 0
fi

run "$PROGRAM" --help > out
expect_exit 0
grep -qF usage out
