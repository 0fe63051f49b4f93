#!/usr/bin/env python3
# Runs the built program on as much data as the spec speaks of, and holds each forecast against what
# the later frames really show at the sun.
import re

from helpers import encoded, run, seconds, sky

SIDE, FRAMES, INTERVAL, THRESHOLD = 200, 60, 10, 128
LINE = re.compile(r"frame (\d+): (\w+) now((?:, \w+ in \w+)*); looks (\w+) ahead")


def check(*sky_options):
    frames = sky(SIDE, *sky_options)
    with open("sky.pgm", "wb") as file:
        file.write(encoded(SIDE, frames))
    at_sun = [cells[(SIDE // 2) * SIDE + SIDE // 2] for cells in frames]
    lines = run("forecast", "sky.pgm").decode().splitlines()
    assert len(at_sun) == FRAMES and len(lines) == FRAMES - 1

    came_true = set()
    for index, line in enumerate(lines, start=1):
        number, now, changes, reach = LINE.match(line).groups()
        assert int(number) == index + 1, line
        timeline = [(now, "0s"), *re.findall(r"(\w+) in (\w+)", changes)]
        for ahead in range(0, min(seconds(reach) // INTERVAL + 1, FRAMES - index)):
            said = [state for state, span in timeline if seconds(span) <= ahead * INTERVAL][-1]
            level = at_sun[index + ahead]
            if abs(level - THRESHOLD) > 15:  # On a cloud's very edge, either answer is fair.
                assert said == ("shaded" if level < THRESHOLD else "clear"), (line, ahead, level)
                if said != now:
                    came_true.add(said)
    return came_true


came_true = check() | check("--seed", "5", "--wind=-1.2,1.4", "--grain", "3")
assert came_true == {"shaded", "clear"}, came_true
