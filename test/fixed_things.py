#!/usr/bin/env python3
# Something that's fixed in view, once it's masked, neither slows the drift nor loses a warning.
import math
import random

from helpers import drawn, drift_in, forecast, mask_options, sky

SIDE = 200


def painted(cells, level, is_covered):
    return drawn(SIDE, lambda x, y: level if is_covered(x, y) else cells[y * SIDE + x])


def checked_line(seed, wind, level, is_covered):
    frames = sky(SIDE, "--frames", 2, "--seed", seed, "--wind=%f,%f" % wind)
    mask = painted([255] * (SIDE * SIDE), 0, is_covered)
    [line] = forecast(SIDE, [painted(cells, level, is_covered) for cells in frames], *mask_options(SIDE, mask))
    drift = drift_in(line)
    assert drift and math.dist(drift, wind) <= 0.02, (seed, wind, line)
    return line


def mast(x, y):
    return 150 <= x <= 153


def roof(x, y):
    return y >= SIDE - 20


def rim(x, y):
    return math.hypot(x - 99.5, y - 99.5) > 98


for thing, clears in [(mast, "9m22s"), (roof, "9m19s"), (rim, "9m22s")]:
    line = checked_line(2, (0.8, -0.3), 0, thing)
    assert line.startswith(f"frame 2: clear now, shaded in 6m03s, clear in {clears}; looks 10m00s ahead;"), line

# Poles and wires of any shade, at any angle, in any sky. None is in front of the sun.
rng = random.Random(1)
for seed in range(40):
    wind = (rng.uniform(-1, 1), rng.uniform(-1, 1))
    angle, offset, half_width = rng.uniform(0, math.tau), rng.uniform(13, 90), rng.uniform(0.5, 12)

    def pole(x, y):
        return abs((x - 100) * math.cos(angle) + (y - 100) * math.sin(angle) - offset) <= half_width

    checked_line(seed, wind, rng.randrange(256), pole)
