#!/bin/sh
# Runs the built program, $PROGRAM, on as much data as the spec speaks of.
set -e

"$PROGRAM" make-sky > sky.pgm
test "$(wc -c < sky.pgm)" -eq $((60 * (15 + 200 * 200)))
