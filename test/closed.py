#!/usr/bin/env python3
"""Plans the large fjord with part of it closed off, which has to be found out promptly."""
from program import NO_ROUTE, Plan
from surveys import Frame, for_each_survey, large_fjord

FJORD = large_fjord()


def wall(west, east):
    return {"name": "barrier", **Frame().box(west - 1400j, east + 1400j)}


HEAD = wall(7990, 8100)


def plan_within(cpu_seconds, survey, *options):
    """Returns how far east each flown pass ends, and each that has no route."""
    plan = Plan(survey, *options, cpu_seconds=cpu_seconds)
    return ([end.real for _, _, end in plan.flown],
            [end.real for _, _, end, reason in plan.uncovered if reason == NO_ROUTE])


def check_booms():
    for east, boats in (4500, 2), (7500, 3):
        closed = {**FJORD, "avoid": FJORD["avoid"] + [HEAD, wall(east, east + 10)],
                  "launch_points": FJORD["launch_points"][:boats]}
        flown, cut_off = plan_within(60, closed)  # That's 15 seconds on four cores.
        assert max(flown) < east < min(cut_off)

    beyond = {**FJORD, **Frame().box(5000 - 500j, 7500 + 500j),
              "avoid": FJORD["avoid"][:2] + [HEAD, wall(4500, 4510)],
              "launch_points": [{"name": "boat", "at": [4300, 0]}], "sonar": {"width_m": 20}}
    del beyond["current"]
    assert plan_within(4, beyond, "--heading", "90") == ([], [7500] * 50)


def closed_survey(rng):
    """A barrier of any build crosses the fjord between 4,400 and 5,600 m east, with no gap that the clearance leaves open."""
    slant = rng.uniform(-0.25, 0.25)
    at = lambda north, offset=0: [5000 + slant * north + offset, north]
    bar = lambda a, b: {"outline": [a, [a[0] + 2, a[1]], [b[0] + 2, b[1]], b]}
    zigzag = [at(north, rng.uniform(-100, 100)) for north in range(-1200, 1201, 200)]
    barrier = rng.choice([
        [bar(at(-1400), at(1400))],
        [bar(at(-1400), at(0)), bar(at(rng.uniform(0, 19)), at(1400))],
        [bar(a, b) for a, b in zip(zigzag, zigzag[1:])],
        [{"outline": zigzag + [[east + 2, north] for east, north in reversed(zigzag)]}],
        [{"center": at(north), "radius_m": 16} for north in range(-1200, 1201, 50)],
    ])
    return {**FJORD, **Frame().box(4200 - 500j, 7500 + 500j),
            "avoid": FJORD["avoid"] + [HEAD] + [{"name": "barrier", **part} for part in barrier],
            "launch_points": FJORD["launch_points"][:2],
            "sonar": {"width_m": 30, "lead_in_m": rng.choice([0, 30])}}


def check(survey, rng):
    # These take a second or two. Searching for a way to each piece takes over thirty.
    flown, cut_off = plan_within(10, survey, "--heading", str(rng.randrange(360)))
    assert max(flown) < 5600 and min(cut_off) > 4400


if __name__ == "__main__":
    check_booms()
    for_each_survey(check, 15, closed_survey)
