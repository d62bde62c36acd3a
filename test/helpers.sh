# What the scripts here share. Each of them runs in an empty folder, with the built program in
# $PROGRAM. This file has no #! line, so it isn't run as a test.

# Prints the line $2, $1 times.
repeat() { yes "$2" | head -n "$1"; }

# Runs a command. The file err gets what it says on standard error, and then its exit code.
run() {
  code=0
  "$@" 2> err || code=$?
  echo "exit $code" >> err
}

# Checks that the last run exited with $1.
expect_exit() {
  [ "$(tail -n 1 err)" = "exit $1" ] || { echo "expected exit $1, but got: $(cat err)"; exit 1; }
}

# Checks that the last run's messages include the text $1.
expect_message() {
  grep -qF -- "$1" err || { echo "expected '$1', but got: $(cat err)"; exit 1; }
}

# Cuts the file capture to $1 bytes, or pads it with a hole of NULs, which takes no disk space.
resize_capture() { dd of=capture bs=1 count=0 seek="$1" 2> /dev/null; }

# This is `run` for the arguments after $1. It runs the command $1 once the output has begun, while
# the full pipe holds the program back.
run_during() {
  interruption=$1
  shift
  run "$@" | { dd bs=1 count=1 2> /dev/null; $interruption; cat; }
}
