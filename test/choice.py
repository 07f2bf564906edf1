#!/usr/bin/env python3
"""Checks the table of headings: which were tried, what each row says, and which is chosen."""
import math

from fly import check_summary, fly_dive
from ground import check_figures, measure
from model import Robot
from plane import edges
from program import Plan
from surveys import for_each_survey


def check_tried(survey, headings):
    longest = sorted((b - a for a, b in edges(survey["outline"])), key=abs)[-4:]
    wanted = list(range(0, 180, 15)) + [math.degrees(math.atan2(way.real, way.imag)) for way in longest]
    if survey["current"]["speed_mps"]:
        wanted.append(survey["current"]["toward_deg"])
    assert headings == sorted({round(heading % 180, 1) % 180 for heading in wanted}), f"{headings} were tried"


def check_row(plan, row):
    """A row has to say what the summary of its own plan does."""
    heading, passes, uncovered, dives, energy, unseen = row[:6]
    assert plan.heading == float(heading)
    assert plan.summary["Passes"] == f"{passes}, with {uncovered} uncovered"
    assert plan.summary["Dives"] == f"{dives}, using {energy} Wh in all"
    assert plan.summary["Unseen"].startswith(f"{unseen} of ")


def check(survey, rng):
    """Returns whether a heading lost by its ground, by its dives and by its energy."""
    plan = Plan(survey)
    rows = [line.split() for line in plan.table.split("\n")[2:]]
    check_tried(survey, [float(row[0]) for row in rows])
    [chosen] = [row for row in rows if row[6:] == ["chosen"]]
    check_row(plan, chosen)

    # Each heading's plan has its own measure of the ground. Those of a few are flown and measured.
    seen = {}
    flown = rng.sample(rows, 2)
    for row in rows:
        own = Plan(survey, "--heading", row[0])
        check_row(own, row)
        seen[row[0]] = own.ground - own.unseen
        if row in flown:
            check_summary(survey, own, [fly_dive(survey, Robot(survey), dive) for dive in own.dives])
            check_figures(own, *measure(survey, own))
        if row is chosen:
            assert (own.dives, own.uncovered, own.map.text) == (plan.dives, plan.uncovered, plan.map.text)

    # The printed areas are rounded, so a row within 2 square meters of the limit may go either way.
    enough = 0.995 * max(seen.values())
    cost = lambda row: (int(row[3]), float(row[4]))
    rivals = [cost(row) for row in rows if seen[row[0]] > enough + 2]
    assert seen[chosen[0]] >= enough - 2, "the chosen heading sees too little"
    assert all(cost(chosen) <= rival for rival in rivals), "a cheaper heading sees enough"
    dives, energy = cost(chosen)
    return (any(cost(row) < cost(chosen) for row in rows),
            any(rival[0] > dives for rival in rivals),
            any(rival[0] == dives and rival[1] > energy for rival in rivals))


if __name__ == "__main__":
    assert all(map(any, zip(*for_each_survey(check, 20)))), "these surveys should try each part of the rule"
