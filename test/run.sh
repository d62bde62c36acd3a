#!/bin/sh
# Tests the output and exit codes of the built program, $PROGRAM. It runs in an empty folder.
set -eu

# Runs a command, saves what it prints in the files out and err, and checks its exit code.
expect_exit() {
  expected_code=$1
  shift
  code=0
  "$@" > out 2> err || code=$?
  if [ "$code" != "$expected_code" ]; then
    echo "$*: expected exit code $expected_code, but got $code: $(cat err)"
    exit 1
  fi
}

expect_text() {
  grep -qF -- "$2" "$1" || { echo "expected '$2' in $1, but got: $(cat "$1")"; exit 1; }
}

# Bytes that aren't UTF-8 come through as they are.
printf 'a\033C31\007\377\000\r\nb\n' > in
printf 'a\377\000\r\nb\n' > expected
expect_exit 0 "$PROGRAM" in
cmp expected out

expect_exit 2 "$PROGRAM" missing
expect_text err 'no such file or folder'

expect_exit 2 "$PROGRAM" .
expect_text err folder

if [ -w /dev/full ]; then
  expect_exit 3 sh -c '"$PROGRAM" in > /dev/full'
  expect_text err 'the output is incomplete'

  # The counts are output too, and only the exit code can say that they were lost.
  expect_exit 3 sh -c '"$PROGRAM" --counts in 2> /dev/full'
  cmp expected out

  # So is a report of damage. With nothing to report, nothing is lost.
  expect_exit 3 sh -c 'printf "a\\033" | "$PROGRAM" 2> /dev/full'
  expect_exit 0 sh -c '"$PROGRAM" in 2> /dev/full'
fi

expect_exit 0 "$PROGRAM" --help
expect_text out usage
