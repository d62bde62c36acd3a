#!/bin/sh
# Sends the output of the built program, $PROGRAM, to the capture that it's reading.
set -eu

# If the program feeds on its own text, this stops it before the disk is full.
ulimit -f 100000

printf 'header\na \033C1\007line\n' > original
cp original capture
{ read -r _; "$PROGRAM" >> capture 2> err || echo $? > code; } < capture
cmp original capture
echo 2 | diff - code
