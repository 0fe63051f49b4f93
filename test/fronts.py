#!/usr/bin/env python3
# A lone straight front drifts straight ahead at any slant, and its shade gets a warning.
import math
import re

from helpers import drawn, drift_in, eased_edge, forecast, seconds


# The front ends up 30 cells short of the middle.
def checked_line(degrees, width, speed, *options):
    c, s = math.cos(math.radians(degrees)), math.sin(math.radians(degrees))

    def frame(time):
        return drawn(200, lambda x, y: eased_edge((x - 100) * c + (y - 100) * s + 30 - speed * time, width))

    [line] = forecast(200, [frame(-1), frame(0)], *options)
    drift = drift_in(line)
    assert drift and abs(drift[1] * c - drift[0] * s) <= 0.1, (degrees, width, speed, line)
    return line


def expect_shade(line, earliest, latest):
    shade = re.match(r"frame 2: clear now, shaded in (\d+m\d+s);", line)
    assert shade and earliest <= seconds(shade[1]) <= latest, line


expect_shade(checked_line(20, 8, 2, "--sun", "180,40"), 390, 435)
expect_shade(checked_line(20, 4, 2.5), 100, 125)

# The widest edges are barely steep enough to follow, and rounding tilts their steepest cells.
for degrees in [1, 8, 37, 102, 200, 335]:
    for width in [4, 30, 150, 218]:
        checked_line(degrees, width, 2.5)
