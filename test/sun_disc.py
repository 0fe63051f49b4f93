#!/usr/bin/env python3
# With --glare, the sun's disc doesn't slow the drift, whether the sun is fixed or moving.
import math

from helpers import drift_in, forecast, path_options, sky, with_disc
from slow_model import place


def expect_true_wind(line):
    drift = drift_in(line)
    assert drift and math.dist(drift, (0.8, -0.3)) <= 0.02, line


def check_fixed_disc():
    frames = [with_disc(200, cells, (100, 100), 12) for cells in sky(200, "--seed", 2, "--frames", 2)]
    assert forecast(200, frames)[0].endswith("drift 0.756,-0.281")
    [line] = forecast(200, frames, "--glare", 12)
    expect_true_wind(line)


# Ten hours, at a frame a minute.
def check_moving_disc():
    start = 7 * 3600
    path = [(start, (20, 130)), (12 * 3600, (100, 90)), (17 * 3600, (180, 130))]
    frames = [
        with_disc(200, cells, place(path, start + 60 * index), 12)
        for index, cells in enumerate(sky(200, "--seed", 2, "--frames", 601))
    ]
    lines = forecast(200, frames, *path_options(path, start), "--interval", 60, "--glare", 12)
    assert len(lines) == 600 and lines[-1].startswith("frame 601 at 17:00:00: ")
    for line in lines:
        expect_true_wind(line)


check_fixed_disc()
check_moving_disc()
