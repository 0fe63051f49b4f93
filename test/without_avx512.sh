#!/bin/sh
# A processor that has AVX-512 never runs the machine code that most users' processors do. So build
# the program without it, and hold that to the same answers.
set -e

tests=$(cd "$(dirname "$0")" && pwd)
if ! command -v stet > /dev/null; then
  echo "stet isn't on the PATH" > "$SKIP_FILE"
  exit 0
fi

narrow="$PWD/narrow"
(cd "$tests/.." && stet build --no-avx512 -o "$narrow")
PROGRAM="$narrow" "$tests/exact.sh"

"$PROGRAM" make-sky --grain 2 > sky.pgm
"$PROGRAM" forecast sky.pgm > usual_lines
"$narrow" forecast sky.pgm > narrow_lines
test -s usual_lines
cmp usual_lines narrow_lines
