#!/usr/bin/env python3
# A wind that's just under the 3 cells a frame that README.md allows gets a drift on every line.
from helpers import forecast, sky

lines = forecast(200, sky(200, "--seed", 2, "--wind", "2.93,0"))
assert len(lines) == 59 and all("; drift " in line for line in lines), lines[0]
