#!/bin/sh
# Sends the output or the messages of the built program, $PROGRAM, to the capture that it's reading.
# However the two are named, it has to refuse, and leave the capture as it was.
set -eu
. "$(dirname "$0")/helpers.sh"

# If the program feeds on its own text, this stops it before the disk is full.
ulimit -f 100000

# Each of these gives the capture to the program in another way.
by_name() { "$PROGRAM" "$@" capture; }
by_symbolic_link() { "$PROGRAM" "$@" symbolic; }
by_hard_link() { "$PROGRAM" "$@" hard; }
as_input() { "$PROGRAM" "$@" < capture; }
by_dash() { "$PROGRAM" "$@" - < capture; }
by_device() { "$PROGRAM" "$@" /dev/stdin < capture; }
open_to_write() { "$PROGRAM" "$@" <> capture; }
partly_read() { { read -r _; "$PROGRAM" "$@"; } < capture; }
ways='by_name by_symbolic_link by_hard_link as_input by_dash by_device open_to_write partly_read'

: > capture
ln -s capture symbolic
ln capture hard

# Runs the command $1 on a fresh capture. It has to exit with $2, and leave the capture equal to $3.
check() {
  cat original > capture
  run eval "$1"
  if ! (expect_exit "$2") || ! cmp "$3" capture; then
    echo "that was with $lines lines, for: $1"
    exit 1
  fi
}

expect_refusal() {
  check "$1" 2 "$2"
  printf 'seqstrip: the capture is also the output\nexit 2\n' | diff - err
}

# If its messages would go into the capture, it can't even say why it refuses.
expect_silence() {
  : > out
  check "$1" 2 "$2"
  cmp /dev/null out
}

# The first size is for one core, and the second for several.
for lines in 1 500000; do
  { printf '\033Theader\007\n'; repeat $lines "$(printf 'a \033C1\007line')"; } > original
  repeat $lines 'a line' > expected

  for way in $ways; do
    expect_refusal "$way >> capture" original
    expect_refusal "$way 1<> hard" original

    # The shell has emptied it by now, which mustn't pass for success.
    expect_refusal "$way > symbolic" /dev/null

    for options in '' --counts '--list all' --drop-nul; do
      expect_silence "$way $options > out 2>> capture" original
      expect_silence "$way $options > out 2<> hard" original
      expect_silence "$way $options > out 2> symbolic" /dev/null
      expect_silence "$way $options >> capture 2>&1" original
      expect_silence "$way $options 1<> capture 2>&1" original
    done

    # Any other file will do, even one with the same bytes.
    cat original > other
    check "$way >> other" 0 original
    tail -n $lines other | cmp expected -
  done
done

# Standard input isn't the capture if a file is named.
check '"$PROGRAM" capture < other >> other' 0 original
check '"$PROGRAM" --counts capture < other >> other 2>&1' 0 original

# A device can be both, as a terminal is.
check '"$PROGRAM" < /dev/null > /dev/null' 0 original
check '"$PROGRAM" --counts < /dev/null 2> /dev/null' 0 original

# A wrong command line names no capture, so it's reported wherever standard error goes.
for options in --wrong '--list wrong'; do
  check "by_name $options" 2 original
  { cat original; sed '$d' err; } > reported
  check "by_name $options 2>> capture" 2 reported
done
