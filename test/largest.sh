#!/bin/sh
# The largest frames that are allowed, with the furthest horizon.
set -e

"$PROGRAM" make-sky --frames 2 --width 4096 --height 4096 > sky.pgm
"$PROGRAM" forecast --rounds 30 --interval 86400 --horizon 86400 sky.pgm > out
grep -q '^frame 2: .*; looks 1440m00s ahead; drift 0\.[78].*,-0\.[23]' out

# The largest mask, which hides the top quarter.
{ printf 'P5 4096 4096 255 '; head -c 4194304 /dev/zero; yes | head -c 12582912; } > mask.pgm
"$PROGRAM" forecast --rounds 30 --interval 86400 --horizon 86400 --mask mask.pgm sky.pgm > out
grep -q '^frame 2: .*; looks 1440m00s ahead; drift 0\.[78].*,-0\.[23]' out
