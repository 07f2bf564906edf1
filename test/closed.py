#!/usr/bin/env python3
"""Plans the large fjord with part of it closed off, which has to be found out promptly."""
from large import survey as fjord
from model import for_each_survey
from program import NO_ROUTE, Plan


def box(west, south, east, north):
    return {"name": "barrier", "outline": [[west, south], [east, south], [east, north], [west, north]]}


HEAD = box(7990, -1400, 8100, 1400)


def plan_within(cpu_seconds, survey, *options):
    """Returns how far east each flown pass ends, and each that has no route."""
    plan = Plan(survey, *options, cpu_seconds=cpu_seconds)
    return ([end.real for _, _, end in plan.flown],
            [end.real for _, _, end, reason in plan.uncovered if reason == NO_ROUTE])


def check_booms():
    for east, boats in (4500, 2), (7500, 3):
        closed = {**fjord, "avoid": fjord["avoid"] + [HEAD, box(east, -1400, east + 10, 1400)],
                  "launch_points": fjord["launch_points"][:boats]}
        flown, cut_off = plan_within(60, closed)  # That's 15 seconds on four cores.
        assert max(flown) < east < min(cut_off)

    beyond = {**fjord, "outline": box(5000, -500, 7500, 500)["outline"],
              "avoid": fjord["avoid"][:2] + [HEAD, box(4500, -1400, 4510, 1400)],
              "launch_points": [{"name": "boat", "at": [4300, 0]}], "sonar": {"width_m": 20}}
    del beyond["current"]
    assert plan_within(4, beyond, "--heading", "90") == ([], [7500] * 50)


def closed_survey(rng):
    """A barrier of any build crosses the fjord between 4,400 and 5,600 m east, with no gap that the clearance leaves open."""
    slant = rng.uniform(-0.25, 0.25)
    at = lambda north, offset=0: [5000 + slant * north + offset, north]
    bar = lambda a, b: {"outline": [a, [a[0] + 2, a[1]], [b[0] + 2, b[1]], b]}
    zigzag = [at(north, rng.uniform(-100, 100)) for north in range(-1200, 1201, 200)]
    barrier = rng.choice([
        [bar(at(-1400), at(1400))],
        [bar(at(-1400), at(0)), bar(at(rng.uniform(0, 19)), at(1400))],
        [bar(a, b) for a, b in zip(zigzag, zigzag[1:])],
        [{"outline": zigzag + [[east + 2, north] for east, north in reversed(zigzag)]}],
        [{"center": at(north), "radius_m": 16} for north in range(-1200, 1201, 50)],
    ])
    return {**fjord, "outline": box(4200, -500, 7500, 500)["outline"],
            "avoid": fjord["avoid"] + [HEAD] + [{"name": "barrier", **part} for part in barrier],
            "launch_points": fjord["launch_points"][:2],
            "sonar": {"width_m": 30, "lead_in_m": rng.choice([0, 30])}}


def check(survey, rng):
    # These take a second or two. Searching for a way to each piece takes over thirty.
    flown, cut_off = plan_within(10, survey, "--heading", str(rng.randrange(360)))
    assert max(flown) < 5600 and min(cut_off) > 4400


if __name__ == "__main__":
    check_booms()
    for_each_survey(check, 15, closed_survey)
