#!/bin/sh
# The largest frames that are allowed, with the furthest horizon.
set -e

"$PROGRAM" make-sky --frames 2 --width 4096 --height 4096 > sky.pgm
"$PROGRAM" forecast --rounds 30 --interval 86400 --horizon 86400 sky.pgm > out
grep -q '^frame 2: .*; looks 1440m00s ahead; drift 0\.[78].*,-0\.[23]' out
