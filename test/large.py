#!/usr/bin/env python3
"""Plans a long fjord with a detailed shore, afresh, after 1,000 stretches and with lead-ins, and checks that every pass gets a dive."""
import math
import random
import re
import sys
import time

from program import Plan

LENGTH = 8000  # meters
SHORE_CORNERS = int(sys.argv[1]) if __name__ == "__main__" and sys.argv[1:] else 300  # on each side


def shore(sign):
    xs = [LENGTH * index / (SHORE_CORNERS - 1) for index in range(SHORE_CORNERS)]
    water = [[x, sign * (900 + 150 * math.sin(x / 400 + sign) + 25 * math.sin(x / 70))] for x in xs]
    return {"name": "shore", "outline": water + [[LENGTH, sign * 1500], [0, sign * 1500]]}


farms = [
    {"name": "farm", "center": [300 + 370 * index, 500 * math.sin(index * 2.4)], "radius_m": 40}
    for index in range(20)
]
survey = {
    "outline": [[0, -1000], [LENGTH, -1000], [LENGTH, 1000], [0, 1000]],
    "avoid": [shore(1), shore(-1)] + farms,
    "clearance_m": 10,
    "launch_points": [{"name": f"boat {x}", "at": [x, -640]} for x in (1000, 4000, 7000)],
    "current": {"speed_mps": 0.3, "toward_deg": 90},
    "sonar": {"width_m": 30, "overlap_percent": 10},
    "robot": {"speed_mps": 1.5, "turn_radius_m": 8, "power_w": 140, "battery_wh": 900,
              "reserve_percent": 20},
}


def check(flown, lead_in=0):
    """Returns the watt-hours, and the plan's stretches."""
    started = time.monotonic()
    plan = Plan({**survey, "flown": flown, "sonar": {**survey["sonar"], "lead_in_m": lead_in}}, "--stretches")
    print(f"{len(flown)} stretches and a lead-in of {lead_in} m: {len(plan.flown)} passes in {time.monotonic() - started:.1f} s")
    assert plan.dives and plan.summary["Passes"].endswith("with 0 uncovered")
    lead_ins = [row for dive in plan.dives for row in dive.waypoints if row.how == "lead-in"]
    assert len(lead_ins) == (len(plan.flown) if lead_in else 0)
    assert plan.unseen < 0.02 * plan.ground
    return float(re.search(r"using ([\d.]+) Wh", plan.summary["Dives"])[1]), plan.stretches


def tenths(stretch):
    (x, y), (to_x, to_y) = stretch["from"], stretch["to"]
    marks = [[round(x + (to_x - x) * step / 10, 2), round(y + (to_y - y) * step / 10, 2)] for step in range(11)]
    return [{**stretch, "from": start, "to": end} for start, end in zip(marks, marks[1:])]


if __name__ == "__main__":
    fresh_energy, stretches = check([])
    resumed_energy, _ = check([part for stretch in stretches[:100] for part in tenths(stretch)])
    assert resumed_energy < 0.75 * fresh_energy

    # Beside the shores, a short lead-in is clear but can't be turned onto, and a long one is blocked.
    for meters in 1, 30:
        check([], meters)

    # Narrow stretches that cross one another everywhere cut the ground into the most pieces.
    rng = random.Random(1)
    anywhere = lambda: [rng.uniform(0, LENGTH), rng.uniform(-1000, 1000)]
    check([{"from": anywhere(), "to": anywhere(), "width_m": 1} for _ in range(1000)])
