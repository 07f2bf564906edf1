#!/usr/bin/env python3
"""Plans a long fjord with a detailed shore, and checks that every pass gets a dive."""
import json
import math
import os
import re
import subprocess
import sys

LENGTH = 8000  # meters
SHORE_CORNERS = int(sys.argv[1]) if sys.argv[1:] else 300  # on each side


def shore(sign):
    xs = [LENGTH * index / (SHORE_CORNERS - 1) for index in range(SHORE_CORNERS)]
    water = [[x, sign * (900 + 150 * math.sin(x / 400 + sign) + 25 * math.sin(x / 70))] for x in xs]
    return {"name": "shore", "outline": water + [[LENGTH, sign * 1500], [0, sign * 1500]]}


farms = [
    {"name": "farm", "center": [300 + 370 * index, 500 * math.sin(index * 2.4)], "radius_m": 40}
    for index in range(20)
]
survey = {
    "outline": [[0, -1000], [LENGTH, -1000], [LENGTH, 1000], [0, 1000]],
    "avoid": [shore(1), shore(-1)] + farms,
    "clearance_m": 10,
    "launch_points": [{"name": f"boat {x}", "at": [x, -640]} for x in (1000, 4000, 7000)],
    "current": {"speed_mps": 0.3, "toward_deg": 90},
    "sonar": {"width_m": 30, "overlap_percent": 10},
    "robot": {"speed_mps": 1.5, "turn_radius_m": 8, "power_w": 140, "battery_wh": 900,
              "reserve_percent": 20},
}
run = subprocess.run([os.environ["PROGRAM"], "-"], input=json.dumps(survey), text=True,
                     stdout=subprocess.PIPE, check=True)
summary = run.stdout.split("\n\n")[0]
print(summary)
assert "with 0 uncovered" in summary
unseen, ground = re.search(r"Unseen +([\d,]+) of ([\d,]+)", summary).groups()
assert int(unseen.replace(",", "")) < 0.02 * int(ground.replace(",", ""))
