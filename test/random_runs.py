# Small runs with a random path, mast, wind, interval and horizon, for holding the program to the model.
import random

from helpers import drift_in, forecast, mask_options, path_options, sky
from slow_model import model, place

SIDE, FRAMES, GLARE = 40, 8, 3


class Run:
    def __init__(self, seed, rng):
        self.seed = seed
        self.start, self.interval, self.horizon = rng.randrange(80000), rng.choice([1, 7, 30]), rng.randint(1, 120)
        times = sorted(rng.sample(range(self.start - 30, self.start + 250), 5))
        self.path = [(time, (rng.randrange(SIDE), rng.randrange(SIDE))) for time in times]
        mast = rng.randrange(SIDE)
        self.mask = bytes(abs(at % SIDE - mast) > 1 for at in range(SIDE * SIDE))
        wind = (rng.uniform(-1, 1), rng.uniform(-1, 1))
        self.frames = sky(SIDE, "--frames", FRAMES, "--seed", seed, "--wind=%f,%f" % wind)

    # What the program prints.
    def lines(self, *options):
        files = (*path_options(self.path, self.start), *mask_options(SIDE, self.mask))
        usual = ("--glare", GLARE, "--interval", self.interval, "--horizon", self.horizon)
        lines = forecast(SIDE, self.frames, *files, *usual, *options)
        assert len(lines) == FRAMES - 1
        return lines

    # Frames are counted from 0 here.
    def time_of(self, index):
        return self.start + index * self.interval

    # The model's words and states for a frame, by the drift on the program's line.
    def modeled(self, index, line):
        before, after, now = self.frames[index - 1], self.frames[index], self.time_of(index)
        is_repeat = all(a == b for a, b, is_sky in zip(before, after, self.mask) if is_sky)
        is_blank = line.endswith("(no cloud edges to follow)")
        furthest = 0 if is_repeat or is_blank else self.horizon
        said, states = model(SIDE, after, self.mask, self.path, now, drift_in(line) or (0, 0), self.interval, furthest)
        if furthest == 0 and place(self.path, now):
            said += " (frame repeated); no drift" if is_repeat else " (no cloud edges to follow)"
        return said, states


def random_runs():
    rng = random.Random(1)
    return [Run(seed, rng) for seed in range(60)]
