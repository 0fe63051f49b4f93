#!/usr/bin/env python3
# The more cells a blank sky has, the more chances its grain has to look like a cloud's edge. So try
# the largest frames too.
import os
import random
import subprocess

rng = random.Random(1)
for side in [200, 4096]:
    for grain in [3, 5, 20]:
        levels = bytes(200 - grain + byte * (2 * grain + 1) // 256 for byte in range(256))
        header = b"P5 %d %d 255 " % (side, side)
        sky = b"".join(header + rng.randbytes(side * side).translate(levels) for _ in range(2))
        command = [os.environ["PROGRAM"], "forecast", "--rounds", "1"]
        line = subprocess.run(command, input=sky, check=True, capture_output=True).stdout
        expected = b"frame 2: clear now; looks 0s ahead (no cloud edges to follow)\n"
        assert line == expected, (side, grain, line)
