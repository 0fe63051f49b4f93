#!/usr/bin/env python3
# A sky that shows little or no drift may still have shade on its way, so it starts no load.
import math

from helpers import drawn, eased_edge, forecast, sky


def expect_wait(before, after, drift):
    [line] = forecast(200, [before, after], "--need", 120)
    assert line.startswith(f"frame 2: clear now; looks 10m00s ahead; {drift}") and line.endswith("; wait"), line


# Each cloud is a center and a radius.
def round_clouds(*clouds):
    def level(x, y):
        return eased_edge(min(math.dist((x, y), center) - radius for center, radius in clouds), 16)

    return drawn(200, level)


# A frozen camera, with one corner cell a level off.
last = sky(200, "--seed", 2)[-1]
expect_wait(last, bytes([last[0] ^ 1]) + last[1:], "no drift")

# A cloud that grows toward the sun.
expect_wait(round_clouds(((60, 100), 29.4)), round_clouds(((60, 100), 30)), "no drift")

# A small cloud that moves toward the sun, among still ones.
still = [((40, 40), 28), ((160, 40), 28), ((150, 160), 28)]
expect_wait(round_clouds(((66, 100), 12), *still), round_clouds(((67, 100), 12), *still), "drift 0.1")
