#!/usr/bin/env python3
"""Plans surveys at the far ends of the ranges, where rounding mustn't make a run's own checks panic."""
import re

from model import LIMIT
from plane import pair, unit
from program import run
from surveys import for_each_survey, positions, random_survey, sites


def extreme_survey(rng):
    """A random survey that's shrunk to a meter or grown to the limit, for a very slow or fast robot."""
    survey = random_survey(rng)
    scale = rng.choice([0.001, 0.003, 0.01, 0.1, 1, 30, 800, 8000])
    old, new = complex(*survey["outline"][0]), rng.choice([0, complex(9e6, -9e6)])

    # The ground stops growing at the limit, and the robot doesn't.
    spread = min(scale, (LIMIT - 0.001) / max(abs(complex(*at) - old) for _, at in positions(survey)))
    moved = lambda at: pair((complex(*at) - old) * spread + new)
    length = lambda meters: min(max(meters, 0.1), 1e5)
    for shape in [survey] + survey["avoid"]:
        if "center" in shape:
            shape.update(center=moved(shape["center"]), radius_m=length(shape["radius_m"] * spread))
        else:
            shape["outline"] = [moved(at) for at in shape["outline"]]
    for site in sites(survey):
        site["at"] = moved(site["at"])

    speed, power = rng.choice([0.02, 1.5, 100]), rng.choice([0.1, 120, 1e6])
    watt_hours = rng.choice([3e3, 1e4, 1e7]) * scale / speed * power / 3600
    survey["clearance_m"] *= spread
    survey["sonar"]["width_m"] = length(survey["sonar"]["width_m"] * spread)
    survey["current"]["speed_mps"] = rng.choice([0, speed / 3, speed - 0.01])
    survey["robot"].update(speed_mps=speed, power_w=power, battery_wh=round(min(max(watt_hours, 0.01), 1e9), 2),
                           turn_radius_m=length(rng.choice([0.1, 2, 10, 30, 900]) * scale))
    return survey


def widest_survey(rng):
    """One area is as far off as it may be, and it or its clearance reaches almost to the nearest site."""
    survey = extreme_survey(rng)
    center = complex(*survey["outline"][0]) + (LIMIT - 0.001) * unit(rng.uniform(0, 360))
    reach = min(1e5, *(abs(complex(*site["at"]) - center) for site in sites(survey))) - 1
    radius = rng.choice([0.1, reach])
    survey["avoid"] = [{"name": "zone", "center": pair(center), "radius_m": radius}]
    survey["clearance_m"] = reach - radius
    survey["sonar"]["width_m"] = rng.choice([survey["sonar"]["width_m"], 1e5])
    return survey


def resumed_survey(rng):
    """Stretches of any length and width have been flown, from the corners of the outline and of the areas."""
    survey = rng.choice([extreme_survey, extreme_survey, widest_survey])(rng)
    corners = [complex(*at) for _, at in positions(survey)]
    survey["flown"] = []
    for _ in range(rng.randint(1, 8)):
        start, toward = rng.sample(corners, 2)
        end = start + (toward - start) * rng.choice([1, 0.5, 1e-3, 1e-6 / abs(toward - start)])
        width = rng.choice([0.1, survey["sonar"]["width_m"], 1e5])
        survey["flown"].append({"from": pair(start), "to": pair(end), "width_m": width})
    return survey


def check(survey, rng):
    """Returns the exit code."""
    done = run(survey, "--heading", str(15 * rng.randrange(24)))

    # Shrinking a survey may put a site within the margin of an area, or leave an area too small.
    message = {0: "", 1: "seabed: no dive is possible\n", 2: "seabed: .* (is in or too near|has no area) .*\n"}
    assert done.returncode in message and re.fullmatch(message[done.returncode], done.stderr), done.stderr
    return done.returncode


if __name__ == "__main__":
    for count, draw in [(150, extreme_survey), (50, widest_survey), (100, resumed_survey)]:
        codes = for_each_survey(check, count, draw)
        assert codes.count(0) > len(codes) / 2, "most of these surveys should have a dive, or be finished"
