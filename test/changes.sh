#!/bin/sh
# Changes a capture while the built program, $PROGRAM, is reading it.
set -eu

yes 'a line' | head -n 1300000 > capture
touch -t 202001010000 capture

# The full pipe holds the program back while the log is emptied, and its recorder writes on at the
# old offset.
{ code=0; "$PROGRAM" --drop-nul capture 2> err || code=$?; echo "exit $code" >> err; } | {
  dd bs=1 count=1 2> /dev/null
  : > capture
  echo more | dd of=capture bs=1 seek=9100000 2> /dev/null
  cat
} > out
printf 'seqstrip: the capture changed while it was read\nexit 2\n' | diff - err
