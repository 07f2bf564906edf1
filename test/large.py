#!/usr/bin/env python3
"""Plans the large fjord afresh, after 1,000 stretches and with lead-ins, and checks that every pass gets a dive."""
import random
import re
import sys
import time

from plane import ends, pair
from program import Plan
from surveys import large_fjord


def check(survey, flown, lead_in=0):
    """Returns the watt-hours, and the plan's stretches."""
    started = time.monotonic()
    plan = Plan({**survey, "flown": flown, "sonar": {**survey["sonar"], "lead_in_m": lead_in}}, "--stretches")
    print(f"{len(flown)} stretches and a lead-in of {lead_in} m: {len(plan.flown)} passes in {time.monotonic() - started:.1f} s")
    assert plan.dives and plan.summary["Passes"].endswith("with 0 uncovered")
    lead_ins = [row for dive in plan.dives for row in dive.waypoints if row.how == "lead-in"]
    assert len(lead_ins) == (len(plan.flown) if lead_in else 0)
    assert plan.unseen < 0.02 * plan.ground
    return float(re.search(r"using ([\d.]+) Wh", plan.summary["Dives"])[1]), plan.stretches


def tenths(stretch):
    first, last = ends(stretch)
    marks = [pair(first + (last - first) * step / 10, 2) for step in range(11)]
    return [{**stretch, "from": start, "to": end} for start, end in zip(marks, marks[1:])]


if __name__ == "__main__":
    fjord = large_fjord(*map(int, sys.argv[1:]))  # An argument gives the corners on each shore.
    fresh_energy, stretches = check(fjord, [])
    resumed_energy, _ = check(fjord, [part for stretch in stretches[:100] for part in tenths(stretch)])
    assert resumed_energy < 0.75 * fresh_energy

    # Beside the shores, a short lead-in is clear but can't be turned onto, and a long one is blocked.
    for meters in 1, 30:
        check(fjord, [], meters)

    # Narrow stretches that cross one another everywhere cut the ground into the most pieces.
    rng = random.Random(1)
    anywhere = lambda: [rng.uniform(0, 8000), rng.uniform(-1000, 1000)]
    check(fjord, [{"from": anywhere(), "to": anywhere(), "width_m": 1} for _ in range(1000)])
