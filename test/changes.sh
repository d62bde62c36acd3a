#!/bin/sh
# Changes a capture while the built program, $PROGRAM, is reading it. It has to print and report
# what it read, and then say that the capture changed, if its size or its time did.
set -eu
. "$(dirname "$0")/helpers.sh"

changed='seqstrip: the capture changed while it was read'

# Each of these gives the capture to the program in another way.
by_name() { "$PROGRAM" --counts "$@" capture; }
as_input() { "$PROGRAM" --counts "$@" < capture; }
open_to_write() { "$PROGRAM" --counts "$@" <> capture; }
partly_read() { { read -r _; "$PROGRAM" --counts "$@"; } < capture; }

# These leave alone the first $kept bytes, which is further than the program has read.
write_at() { echo more | dd of=capture bs=1 seek="$1" conv=notrunc 2> /dev/null; }
grow() { write_at "$size"; }
shrink() { resize_capture "$kept"; }
overwrite() { write_at "$kept"; }
leave_hole() { shrink; grow; }
backdate() { touch -t 201901010000 capture; }
grow_keeping_time() { grow; touch -r original capture; }
shrink_keeping_time() { shrink; touch -r original capture; }
changes='grow shrink overwrite leave_hole backdate grow_keeping_time shrink_keeping_time'

# These change its name, and not the file that's being read.
rename() { mv capture moved; }
remove() { rm capture; }
replace() { rename; echo new > capture; }

# Runs the command $1 on a fresh capture, and makes the change $2 as it reads.
run_with_change() {
  cp -p original capture
  run_during "$2" $1 > got
  mv err got_err
}

# Compares that run with the one in the files out and err.
compare() {
  if ! cmp out got || ! diff err got_err; then
    echo "that was with $size bytes, for: $*"
    exit 1
  fi
}

# The first size is for one core, and the second for several. Each line has 20 bytes.
for size in 3000000 9000000; do
  yes "$(printf 'a \033C1\007line\033Tlost it')" | head -c $size > original
  touch -t 202001010000 original
  kept=$((size - 100000 + 15))

  for command in by_name as_input 'by_name --drop-nul' 'as_input --list all'; do
    # It reads what's there, up to the size that the file had at first.
    for change in $changes; do
      run_with_change "$command" $change
      head -c $size capture > still
      mv still capture
      run $command > out
      { sed '$d' err; echo "$changed"; echo 'exit 2'; } > expected_err
      mv expected_err err
      compare "$command" $change
    done

    for change in rename remove replace; do
      run_with_change "$command" $change
      cp original capture
      run $command > out
      compare "$command" $change
    done
  done

  # These are read like a pipe, up to wherever they turn out to end.
  for command in open_to_write partly_read; do
    for change in grow shrink; do
      run_with_change $command $change
      run $command > out
      compare $command $change
    done
  done
done

# The log is emptied, and its recorder writes on at the old offset. How much had been read varies.
rotate() { : > capture; grow; }
run_with_change 'by_name --drop-nul' rotate
tail -n 2 got_err > last
printf '%s\nexit 2\n' "$changed" | diff - last
