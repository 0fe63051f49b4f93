#!/bin/sh
# Only an optimized build runs real vector instructions, so compare it with the plain version here.
# A user's machine may pick either number of lanes, so this asks for each in turn.
set -e

compare_with() {
  "$PROGRAM" velocities sky.pgm "$@" --plain > plain
  test -s plain
  for lanes in eight sixteen; do
    "$PROGRAM" velocities sky.pgm "$@" --lanes $lanes > fast
    cmp fast plain
    "$PROGRAM" forecast sky.pgm "$@" --lanes $lanes > $lanes
  done

  test -s eight
  cmp eight sixteen
}

compare() {
  "$PROGRAM" make-sky "$@" > sky.pgm
  compare_with
}

# Hides one cell in every 97, from the first.
compare_masked() {
  python3 -c "import sys; sys.stdout.buffer.write(b'P5 $1 $2 255 ' + bytes(at % 97 for at in range($1 * $2)))" > mask.pgm
  compare_with --mask mask.pgm
}

compare --frames 60 --width 200 --height 200
compare --frames 3 --width 203 --height 190 --grain 4 --wind=-1.5,2
compare_masked 203 190
for width in 1 2 7 8 9 15 16 17 31 32 33 47; do
  compare --frames 3 --width "$width" --height 5 --grain 255
  compare_masked "$width" 5
done
