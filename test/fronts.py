#!/usr/bin/env python3
# A lone straight front drifts straight ahead at any slant, and its shade gets a warning.
import math
import os
import re
import subprocess


# The front ends up 30 cells short of the middle.
def forecast(degrees, width, speed, *options):
    c, s = math.cos(math.radians(degrees)), math.sin(math.radians(degrees))

    def level(x, y, t):
        u = min(1, max(0, ((x - 100) * c + (y - 100) * s + 30 - speed * t) / width + 0.5))
        return round(56 + 144 * u * u * (3 - 2 * u))

    frames = b"".join(b"P5 200 200 255 " + bytes(level(x, y, t) for y in range(200) for x in range(200)) for t in (-1, 0))
    command = [os.environ["PROGRAM"], "forecast", *options]
    line = subprocess.run(command, input=frames, check=True, capture_output=True).stdout.decode()
    drift = re.search(r"drift (.*),(.*)", line)
    assert drift and abs(float(drift[2]) * c - float(drift[1]) * s) <= 0.1, (degrees, width, speed, line)
    return line


def expect_shade(line, earliest, latest):
    shade = re.match(r"frame 2: clear now, shaded in (\d+)m(\d+)s;", line)
    assert shade and earliest <= 60 * int(shade[1]) + int(shade[2]) <= latest, line


expect_shade(forecast(20, 8, 2, "--sun", "180,40"), 390, 435)
expect_shade(forecast(20, 4, 2.5), 100, 125)

# The widest edges are barely steep enough to follow, and rounding tilts their steepest cells.
for degrees in [1, 8, 37, 102, 200, 335]:
    for width in [4, 30, 150, 218]:
        forecast(degrees, width, 2.5)
