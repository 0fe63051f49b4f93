#!/bin/sh
# A file is worked on in batches, on all cores, and a pipe a frame at a time. They have to agree.
set -e

# At this size a batch is 17 pairs, so these end just before, on and after the end of a batch.
for frames in 17 18 19 40; do
  "$PROGRAM" make-sky --frames "$frames" --width 500 --height 500 --grain 2 > sky.pgm
  "$PROGRAM" forecast --rounds 3 sky.pgm > from_file
  cat sky.pgm | "$PROGRAM" forecast --rounds 3 > from_pipe
  test "$(wc -l < from_file)" -eq $((frames - 1))
  cmp from_file from_pipe
done
