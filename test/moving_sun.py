#!/usr/bin/env python3
# The built program follows the sun along its path, just as the slow model does.
from helpers import clock
from random_runs import random_runs

seen = ""
for run in random_runs():
    for index, line in enumerate(run.lines(), start=1):
        said, _ = run.modeled(index, line)
        assert line.split("; drift")[0] == f"frame {index + 1} at {clock(run.time_of(index))}: {said}", (line, said)
        seen += said

for words in ["unknown", "end of", "edge of", "hidden", "blocked now", "blocked in", "shaded in", "clear in"]:
    assert words in seen, words
