# What the scripts here share. A frame is the bytes of its cells, and every picture is square.
import os
import re
import subprocess
from fractions import Fraction

PROGRAM = os.environ["PROGRAM"]


def run(*arguments, input=None):
    command = [PROGRAM, *map(str, arguments)]
    return subprocess.run(command, input=input, check=True, capture_output=True).stdout


def header(side):
    return b"P5\n%d %d\n255\n" % (side, side)


def encoded(side, frames):
    return b"".join(header(side) + cells for cells in frames)


# Returns the frames that make-sky writes.
def sky(side, *options):
    return run("make-sky", "--width", side, "--height", side, *options).split(header(side))[1:]


# Returns the lines that it prints.
def forecast(side, frames, *options):
    return run("forecast", *options, input=encoded(side, frames)).decode().splitlines()


# It's None if the line gives no drift.
def drift_in(line):
    found = re.search(r"drift (.*),(.*)", line)
    return found and tuple(map(Fraction, found.groups()))


def seconds(span):
    minutes, rest = re.fullmatch(r"(?:(\d+)m)?(\d+)s", span).groups()
    return 60 * int(minutes or 0) + int(rest)


def drawn(side, level):
    return bytes(level(x, y) for y in range(side) for x in range(side))


# The level at this distance outside a cloud, whose edge eases from cloud to clear sky over `width` cells.
def eased_edge(distance, width):
    part = min(1, max(0, distance / width + 0.5))
    return round(56 + 144 * part * part * (3 - 2 * part))


def mask_options(side, cells):
    with open("mask.pgm", "wb") as file:
        file.write(encoded(side, [cells]))
    return "--mask", "mask.pgm"


def clock(time):
    return "%02d:%02d:%02d" % (time // 3600, time // 60 % 60, time % 60)


def path_options(path, start):
    with open("sun.txt", "w") as file:
        file.writelines(f"{clock(time)} {x},{y}\n" for time, (x, y) in path)
    return "--sun-path", "sun.txt", "--start", clock(start)


# Paints the sun's white disc.
def with_disc(side, cells, sun, radius):
    painted, (sun_x, sun_y) = bytearray(cells), (int(1000 * at) for at in sun)
    for y in range(sun_y // 1000 - radius, sun_y // 1000 + radius + 1):
        for x in range(sun_x // 1000 - radius, sun_x // 1000 + radius + 1):
            if (1000 * x - sun_x) ** 2 + (1000 * y - sun_y) ** 2 <= (1000 * radius) ** 2:
                painted[y * side + x] = 255
    return painted
