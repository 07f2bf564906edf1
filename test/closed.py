#!/usr/bin/env python3
"""Plans the large fjord with part of it closed off, which has to be found out promptly."""
import json
import os
import re
import resource
import subprocess

from large import survey as fjord


def box(west, south, east, north):
    return {"name": "barrier", "outline": [[west, south], [east, south], [east, north], [west, north]]}


HEAD = box(7990, -1400, 8100, 1400)


def plan_within(cpu_seconds, survey, *options):
    """Returns how far east each flown pass ends, and each that has no route."""
    limit = lambda: resource.setrlimit(resource.RLIMIT_CPU, (cpu_seconds, cpu_seconds))
    run = subprocess.run([os.environ["PROGRAM"], "-", *options], input=json.dumps(survey),
                         text=True, capture_output=True, preexec_fn=limit)
    assert run.returncode >= 0, "it ran out of time"
    flown = re.findall(r"^ *\d+ +(\S+) .*  pass \d+$", run.stdout, re.MULTILINE)
    cut_off = re.findall(r" to \((\S+), \S+\): no safe way", run.stdout)
    assert run.returncode == (0 if flown else 1), run.stderr
    return list(map(float, flown)), list(map(float, cut_off))


def check_booms():
    for east, boats in (4500, 2), (7500, 3):
        closed = {**fjord, "avoid": fjord["avoid"] + [HEAD, box(east, -1400, east + 10, 1400)],
                  "launch_points": fjord["launch_points"][:boats]}
        flown, cut_off = plan_within(60, closed)  # That's 15 seconds on four cores.
        assert max(flown) < east < min(cut_off)

    beyond = {**fjord, "outline": box(5000, -500, 7500, 500)["outline"],
              "avoid": fjord["avoid"][:2] + [HEAD, box(4500, -1400, 4510, 1400)],
              "launch_points": [{"name": "boat", "at": [4300, 0]}], "sonar": {"width_m": 20}}
    del beyond["current"]
    assert plan_within(4, beyond, "--heading", "90") == ([], [7500] * 50)


if __name__ == "__main__":
    check_booms()
