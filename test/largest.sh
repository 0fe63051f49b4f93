#!/bin/sh
# The largest frames that are allowed, with the furthest horizon.
set -e

"$PROGRAM" make-sky --frames 2 --width 4096 --height 4096 > sky.pgm
"$PROGRAM" forecast --rounds 30 --interval 86400 --horizon 86400 sky.pgm > out
grep -q '^frame 2: .*; looks 1440m00s ahead; drift 0\.[78].*,-0\.[23]' out

# The largest mask, which hides the top quarter.
{ printf 'P5 4096 4096 255 '; head -c 4194304 /dev/zero; yes | head -c 12582912; } > mask.pgm
"$PROGRAM" forecast --rounds 30 --interval 86400 --horizon 86400 --mask mask.pgm sky.pgm > out
grep -q '^frame 2: .*; looks 1440m00s ahead; drift 0\.[78].*,-0\.[23]' out

# The longest path, with an entry for every second, which goes behind that mask for its last one.
awk 'BEGIN {
  for (t = 0; t < 86400; t++) printf "%02d:%02d:%02d %d,%d\n", t / 3600, t / 60 % 60, t % 60, 4095 - t / 22, t < 86399 ? 2048 : 0
}' > sun.txt
"$PROGRAM" forecast --rounds 30 --interval 3600 --horizon 86400 --mask mask.pgm \
  --sun-path sun.txt --start 00:00:00 --glare 1000 sky.pgm > out
grep -q '^frame 2 at 01:00:00: .*, blocked in 1379m59s; looks 1379m59s ahead (end of sun path); drift 0\.[78].*,-0\.[23]' out

# The longest load, on a day that's clear throughout.
"$PROGRAM" forecast --rounds 30 --interval 86400 --horizon 86400 --threshold 0 --need 86400 sky.pgm > out
grep -q '^frame 2: clear now; looks 1440m00s ahead; drift .*; start now$' out

# The most changes before a start: the sun is behind the mask every other second until 23:59:00.
awk 'BEGIN {
  for (t = 0; t < 86400; t++) printf "%02d:%02d:%02d 2048,%d\n", t / 3600, t / 60 % 60, t % 60, t % 2 && t < 86340 ? 0 : 2048
}' > sun.txt
"$PROGRAM" forecast --rounds 30 --interval 60 --horizon 86400 --threshold 0 --mask mask.pgm \
  --sun-path sun.txt --start 00:00:00 --need 59 sky.pgm > out
grep -q ', clear in 1438m00s; looks 1438m59s ahead (end of sun path); drift .*; start in 1438m00s$' out
