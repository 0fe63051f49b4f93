#!/usr/bin/env python3
# The more cells a blank sky has, the more chances its grain has to look like a cloud's edge. So try
# the largest frames too.
import random

from helpers import forecast

rng = random.Random(1)
for side in [200, 4096]:
    for grain in [3, 5, 20]:
        levels = bytes(200 - grain + byte * (2 * grain + 1) // 256 for byte in range(256))
        frames = [rng.randbytes(side * side).translate(levels) for _ in range(2)]
        lines = forecast(side, frames, "--rounds", 1)
        assert lines == ["frame 2: clear now; looks 0s ahead (no cloud edges to follow)"], (side, grain, lines)
