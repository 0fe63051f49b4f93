#!/bin/sh
# Pairs are worked on side by side. A file, a pipe and a single core have to give the same lines.
set -e

for frames in 17 18 19 40; do
  "$PROGRAM" make-sky --frames "$frames" --width 500 --height 500 --grain 2 > sky.pgm
  "$PROGRAM" forecast --rounds 3 sky.pgm > from_file
  cat sky.pgm | "$PROGRAM" forecast --rounds 3 > from_pipe
  STET_CORES=1 "$PROGRAM" forecast --rounds 3 sky.pgm > from_one_core
  test "$(wc -l < from_file)" -eq $((frames - 1))
  cmp from_file from_pipe
  cmp from_file from_one_core
done

# Frames that are still being worked on when a bad one is read get their lines all the same.
status=0
{ cat sky.pgm; echo P5; } | "$PROGRAM" forecast --rounds 3 > before_damage 2> error || status=$?
test "$status" -eq 1
grep -qx "cloudwarn: frame 41: it's cut short" error
cmp from_file before_damage
