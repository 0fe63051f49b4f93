#!/usr/bin/env python3
# The built program says when to start a load as the slow model does, and the sun's disc doesn't fool it.
from helpers import drift_in, forecast, sky, with_disc
from random_runs import GLARE, SIDE, random_runs
from slow_model import advice, is_rim_cloudy, place


def check_against_model():
    seen = ""
    for run in random_runs():
        need = 1 + run.seed % 30
        for index, (line, advised) in enumerate(zip(run.lines(), run.lines("--need", need)), start=1):
            _, states = run.modeled(index, line)
            drift, sun = drift_in(line) or (0, 0), place(run.path, run.time_of(index))
            ending = advice(states, need, drift, is_rim_cloudy(SIDE, run.frames[index], run.mask, sun, GLARE))
            assert advised == f"{line}; {ending}", (advised, need)
            seen += ending + ("cloudy rim" if ending != advice(states, need, drift, False) else "")

    for words in ["start now", "start in", "wait", "cloudy rim"]:
        assert words in seen, words


def check_disc_starts_no_load_under_cloud():
    frames = sky(200, "--seed", 2)
    lines = forecast(200, [with_disc(200, cells, (100, 100), 12) for cells in frames], "--glare", 12, "--need", 120)
    started = [cells for cells, line in zip(frames[1:], lines) if line.endswith("start now")]
    assert started and all(cells[100 * 200 + 100] >= 128 for cells in started), len(started)


check_against_model()
check_disc_starts_no_load_under_cloud()
