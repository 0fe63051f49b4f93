# A slow model of a forecast and of the advice on a load, in exact fractions. It's given the drift from
# the program's line.
import math
from fractions import Fraction


def span(seconds):
    return f"{seconds}s" if seconds < 60 else "%dm%02ds" % divmod(seconds, 60)


def place(path, time):
    for (start, here), (end, there) in zip(path, path[1:]):
        if start <= time <= end:
            part = Fraction(time - start, end - start)
            return [Fraction(math.floor(1000 * (a + (b - a) * part)), 1000) for a, b in zip(here, there)]


def weights(side, x, y):
    return {
        row * side + column: (1 - abs(x - column)) * (1 - abs(y - row))
        for column in (math.floor(x), math.ceil(x))
        for row in (math.floor(y), math.ceil(y))
    }


# Returns the forecast's words, and the sun's state at each second that it looks at.
def model(side, cells, mask, path, now, drift, interval, horizon):
    if not place(path, now):
        return "sun unknown; looks 0s ahead (outside sun path)", []

    states, why = [], ""
    for ahead in range(horizon + 1):
        sun = place(path, now + ahead)
        upwind = sun and [at - speed * Fraction(ahead, interval) for at, speed in zip(sun, drift)]
        if not sun:
            why = " (end of sun path)"
        elif any(mask[at] == 0 for at in weights(side, *sun)):
            states.append("blocked")
        elif not all(0 <= at <= side - 1 for at in upwind):
            why = " (edge of picture)"
        elif any(mask[at] == 0 for at in weights(side, *upwind)):
            why = " (hidden sky)"
        else:
            level = sum(cells[at] * weight for at, weight in weights(side, *upwind).items())
            states.append("shaded" if level < 128 else "clear")
        if why:
            break

    changes = "".join(f", {states[t]} in {span(t)}" for t in range(1, len(states)) if states[t] != states[t - 1])
    return f"{states[0]} now{changes}; looks {span(len(states) - 1)} ahead{why}", states


def is_rim_cloudy(side, cells, mask, sun, radius):
    return sun and any(
        level < 128 and mask[at] and radius**2 < (at % side - sun[0]) ** 2 + (at // side - sun[1]) ** 2 <= (radius + 1) ** 2
        for at, level in enumerate(cells)
    )


def advice(states, need, drift, has_cloud_on_rim):
    if drift[0] ** 2 + drift[1] ** 2 < Fraction(2, 10) ** 2:
        return "wait"
    for start in range(len(states)):
        if has_cloud_on_rim and set(states[: start + 1]) == {"clear"}:
            continue
        if states[start : start + need + 1] == ["clear"] * (need + 1):
            return f"start in {span(start)}" if start else "start now"
    return "wait"
