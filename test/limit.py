#!/usr/bin/env python3
"""Moves some of a survey's positions to about 100 km from its first corner, and judges them in exact fractions."""
import re
from fractions import Fraction

from model import LIMIT
from program import CENTS, run
from surveys import for_each_survey, has_room_at_sites, positions, random_survey

PLACES = 8  # the decimal places of a position that count
POSITION = rf"\({CENTS}, {CENTS}\)"


def as_written(at):
    return [Fraction(repr(part)) for part in at]


def near_the_limit(rng):
    """An offset of exactly the limit's length, or one that's nudged or slipped from there."""
    x, y = rng.choice([(LIMIT, 0), (0, LIMIT), (-LIMIT, 0), (0, -LIMIT)])
    for _ in range(rng.choice([0, 1, rng.randint(2, 5 + PLACES)])):
        x, y = Fraction(3 * x - 4 * y, 5), Fraction(4 * x + 3 * y, 5)
    nudge = Fraction(rng.choice(["0", "0", "1e-8", "0.004", "0.01", "30", "40000", "6000000"])) * rng.choice([1, -1])
    return rng.choice([(x + nudge, y), (x, y + nudge)])


def has_area(triangle):
    a, b, c = (complex(*at) for at in triangle)
    return abs(((b - a).conjugate() * (c - a)).imag) / 2 > 0.02


def stretched_survey(rng):
    """Its outlines are triangles, which may run either way and can't cross themselves, so it has no other fault."""
    survey = random_survey(rng)
    survey["sonar"]["width_m"] = 2000
    for index, shape in enumerate([survey] + survey["avoid"]):
        if index > 0:
            shape["name"] = f"zone{index}"
        if "outline" in shape:
            shape["outline"] = rng.sample(shape["outline"], 3)
    survey["flown"] = [{"from": list(a), "to": list(b), "width_m": 50}
                       for a, b in (rng.sample(survey["outline"], 2) for _ in range(rng.randrange(3)))]

    first, *others = (at for _, at in positions(survey))
    first[:] = [round(part + rng.random(), rng.choice([0, 2, PLACES])) for part in first]
    for at in rng.sample(others, rng.randint(1, 3)):
        at[:] = [float(start + offset) for start, offset in zip(as_written(first), near_the_limit(rng))]

    is_sound = (all(has_area(shape["outline"]) for shape in [survey] + survey["avoid"] if "outline" in shape)
                and all(stretch["from"] != stretch["to"] for stretch in survey["flown"])
                and has_room_at_sites(survey))
    return survey if is_sound else stretched_survey(rng)


def check(survey, _):
    """Returns the kind of owner that's refused, or None."""
    done = run(survey, "--heading", "0")
    first = survey["outline"][0]
    is_far = lambda at: sum((a - b) ** 2 for a, b in zip(as_written(at), as_written(first))) > LIMIT ** 2
    far = [(owner, at) for owner, at in positions(survey) if is_far(at)]
    if not far:
        assert done.stdout and done.returncode == (0 if "\nDive 1: " in done.stdout else 1), done.stderr
        return None

    owner, at = far[0]
    assert (done.returncode, done.stdout) == (2, ""), f"{owner} has {at}, and the exit code is {done.returncode}"
    message = f"seabed: {owner} has a position, {POSITION}, more than 100 km from the outline's first corner, {POSITION}\n"
    said = re.fullmatch(message, done.stderr)
    assert said and "-0.00" not in said.groups(), done.stderr
    assert all(abs(float(shown) - part) < 0.00501 for shown, part in zip(said.groups(), at + first)), done.stderr
    return owner.split()[1]


if __name__ == "__main__":
    refused = for_each_survey(check, 400, stretched_survey)
    assert set(refused) == {None, "outline", "area", "launch", "recovery", "stretch"}, "each outcome should be drawn"
