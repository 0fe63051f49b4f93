#!/usr/bin/env python3
# The built program follows the sun, says when to start a load, and isn't slowed by the sun's disc.
import math
import random
from fractions import Fraction

from helpers import drift_in, forecast, mask_options, sky


def clock(time):
    return "%02d:%02d:%02d" % (time // 3600, time // 60 % 60, time % 60)


def span(seconds):
    return f"{seconds}s" if seconds < 60 else "%dm%02ds" % divmod(seconds, 60)


def path_options(path, start):
    with open("sun.txt", "w") as file:
        file.writelines(f"{clock(time)} {x},{y}\n" for time, (x, y) in path)
    return "--sun-path", "sun.txt", "--start", clock(start)


# A slow model of a forecast, in exact fractions. It takes the drift from the program's line.
def place(path, time):
    for (start, here), (end, there) in zip(path, path[1:]):
        if start <= time <= end:
            part = Fraction(time - start, end - start)
            return [Fraction(math.floor(1000 * (a + (b - a) * part)), 1000) for a, b in zip(here, there)]


def weights(side, x, y):
    return {
        row * side + column: (1 - abs(x - column)) * (1 - abs(y - row))
        for column in (math.floor(x), math.ceil(x))
        for row in (math.floor(y), math.ceil(y))
    }


# Returns the forecast's words, and the sun's state at each second that it looks at.
def model(side, cells, mask, path, now, drift, interval, horizon):
    if not place(path, now):
        return "sun unknown; looks 0s ahead (outside sun path)", []

    states, why = [], ""
    for ahead in range(horizon + 1):
        sun = place(path, now + ahead)
        upwind = sun and [at - speed * Fraction(ahead, interval) for at, speed in zip(sun, drift)]
        if not sun:
            why = " (end of sun path)"
        elif any(mask[at] == 0 for at in weights(side, *sun)):
            states.append("blocked")
        elif not all(0 <= at <= side - 1 for at in upwind):
            why = " (edge of picture)"
        elif any(mask[at] == 0 for at in weights(side, *upwind)):
            why = " (hidden sky)"
        else:
            level = sum(cells[at] * weight for at, weight in weights(side, *upwind).items())
            states.append("shaded" if level < 128 else "clear")
        if why:
            break

    changes = "".join(f", {states[t]} in {span(t)}" for t in range(1, len(states)) if states[t] != states[t - 1])
    return f"{states[0]} now{changes}; looks {span(len(states) - 1)} ahead{why}", states


def is_rim_cloudy(side, cells, mask, sun, radius):
    return sun and any(
        level < 128 and mask[at] and radius**2 < (at % side - sun[0]) ** 2 + (at // side - sun[1]) ** 2 <= (radius + 1) ** 2
        for at, level in enumerate(cells)
    )


def advice(states, need, drift, has_cloud_on_rim):
    if drift[0] ** 2 + drift[1] ** 2 < Fraction(2, 10) ** 2:
        return "wait"
    for start in range(len(states)):
        if has_cloud_on_rim and set(states[: start + 1]) == {"clear"}:
            continue
        if states[start : start + need + 1] == ["clear"] * (need + 1):
            return f"start in {span(start)}" if start else "start now"
    return "wait"


def check_against_model():
    side, rng, seen = 40, random.Random(1), ""
    for seed in range(60):
        start, interval, horizon = rng.randrange(80000), rng.choice([1, 7, 30]), rng.randint(1, 120)
        times = sorted(rng.sample(range(start - 30, start + 250), 5))
        path = [(time, (rng.randrange(side), rng.randrange(side))) for time in times]
        mast = rng.randrange(side)
        mask = bytes(abs(at % side - mast) > 1 for at in range(side * side))
        frames = sky(side, "--frames", 8, "--seed", seed, "--wind=%f,%f" % (rng.uniform(-1, 1), rng.uniform(-1, 1)))
        options = (*mask_options(side, mask), "--glare", 3, "--interval", interval, "--horizon", horizon)
        lines = forecast(side, frames, *path_options(path, start), *options)
        need = 1 + seed % 30
        advised = forecast(side, frames, *path_options(path, start), *options, "--need", need)
        assert len(lines) == len(advised) == 7
        for index, line in enumerate(lines, start=1):
            now = start + index * interval
            is_repeat = all(a == b for a, b, is_sky in zip(frames[index - 1], frames[index], mask) if is_sky)
            drift = drift_in(line) or (0, 0)
            is_blank = line.endswith("(no cloud edges to follow)")
            furthest = 0 if is_repeat or is_blank else horizon
            said, states = model(side, frames[index], mask, path, now, drift, interval, furthest)
            if furthest == 0 and place(path, now):
                said += " (frame repeated); no drift" if is_repeat else " (no cloud edges to follow)"
            assert line.split("; drift")[0] == f"frame {index + 1} at {clock(now)}: {said}", (line, said)
            ending = advice(states, need, drift, is_rim_cloudy(side, frames[index], mask, place(path, now), 3))
            assert advised[index - 1] == f"{line}; {ending}", (advised[index - 1], need)
            seen += said + ending + ("cloudy rim" if ending != advice(states, need, drift, False) else "")

    for words in ["unknown", "end of", "edge of", "hidden", "blocked now", "blocked in", "shaded in", "clear in"]:
        assert words in seen, words
    assert "start now" in seen and "start in" in seen and "wait" in seen and "cloudy rim" in seen


def with_disc(side, cells, sun, radius):
    painted, (sun_x, sun_y) = bytearray(cells), (int(1000 * at) for at in sun)
    for y in range(sun_y // 1000 - radius, sun_y // 1000 + radius + 1):
        for x in range(sun_x // 1000 - radius, sun_x // 1000 + radius + 1):
            if (1000 * x - sun_x) ** 2 + (1000 * y - sun_y) ** 2 <= (1000 * radius) ** 2:
                painted[y * side + x] = 255
    return painted


def check_fixed_disc():
    frames = [with_disc(200, cells, (100, 100), 12) for cells in sky(200, "--seed", 2, "--frames", 2)]
    assert forecast(200, frames)[0].endswith("drift 0.756,-0.281")
    [line] = forecast(200, frames, "--glare", 12)
    assert math.dist(drift_in(line), (0.8, -0.3)) <= 0.02, line


def check_disc_starts_no_load_under_cloud():
    frames = sky(200, "--seed", 2)
    lines = forecast(200, [with_disc(200, cells, (100, 100), 12) for cells in frames], "--glare", 12, "--need", 120)
    started = [cells for cells, line in zip(frames[1:], lines) if line.endswith("start now")]
    assert started and all(cells[100 * 200 + 100] >= 128 for cells in started), len(started)


# Ten hours, at a frame a minute.
def check_moving_disc():
    start = 7 * 3600
    path = [(start, (20, 130)), (12 * 3600, (100, 90)), (17 * 3600, (180, 130))]
    frames = [
        with_disc(200, cells, place(path, start + 60 * index), 12)
        for index, cells in enumerate(sky(200, "--seed", 2, "--frames", 601))
    ]
    lines = forecast(200, frames, *path_options(path, start), "--interval", 60, "--glare", 12)
    assert len(lines) == 600 and lines[-1].startswith("frame 601 at 17:00:00: ")
    for line in lines:
        assert math.dist(drift_in(line), (0.8, -0.3)) <= 0.02, line


check_against_model()
check_fixed_disc()
check_disc_starts_no_load_under_cloud()
check_moving_disc()
