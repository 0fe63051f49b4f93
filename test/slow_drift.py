#!/usr/bin/env python3
# A sky that shows little or no drift may still have shade on its way, so it starts no load.
import math
import os
import subprocess

HEADER = b"P5\n200 200\n255\n"


def run(*arguments, input=None):
    return subprocess.run([os.environ["PROGRAM"], *arguments], input=input, check=True, capture_output=True).stdout


def expect_wait(before, after, drift):
    line = run("forecast", "--need", "120", input=HEADER + before + HEADER + after).decode()
    assert line.startswith(f"frame 2: clear now; looks 10m00s ahead; {drift}") and line.endswith("; wait\n"), line


# Each cloud is a center and a radius.
def round_clouds(*clouds):
    def level(x, y):
        part = min(1, max(0, min(math.dist((x, y), center) - radius for center, radius in clouds) / 16 + 0.5))
        return round(56 + 144 * part * part * (3 - 2 * part))

    return bytes(level(x, y) for y in range(200) for x in range(200))


# A frozen camera, with one corner cell a level off.
last = run("make-sky", "--seed", "2")[-200 * 200 :]
expect_wait(last, bytes([last[0] ^ 1]) + last[1:], "no drift")

# A cloud that grows toward the sun.
expect_wait(round_clouds(((60, 100), 29.4)), round_clouds(((60, 100), 30)), "no drift")

# A small cloud that moves toward the sun, among still ones.
still = [((40, 40), 28), ((160, 40), 28), ((150, 160), 28)]
expect_wait(round_clouds(((66, 100), 12), *still), round_clouds(((67, 100), 12), *still), "drift 0.1")
