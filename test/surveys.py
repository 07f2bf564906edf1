"""The surveys that the scripts share, and the loop that tries a check on random ones.

To try other surveys, pass a script a first and a last seed.
"""
import json
import math
import random
import sys

from model import Robot
from plane import pair, unit

ORIGINS = [0j, complex(297_000, 6_700_000)]  # of a local grid, and of a place in UTM


class Frame:
    """Puts a drawing into a survey: turned by a unit vector, moved to an origin, and perhaps rounded."""

    def __init__(self, origin=0j, turn=1, places=None):
        self.origin, self.turn, self.places = origin, turn, places

    def at(self, p):
        return pair(self.origin + p * self.turn, self.places)

    def polygon(self, corners):
        return {"outline": [self.at(corner) for corner in corners]}

    def box(self, a, b):
        return self.polygon([a, complex(b.real, a.imag), b, complex(a.real, b.imag)])


def sites(survey):
    return survey["launch_points"] + survey.get("recovery_points", [])


def has_room_at_sites(survey):
    return all(Robot(survey).room_at(complex(*site["at"])) > 0.2 for site in sites(survey))


def positions(survey):
    """Returns each position, after its owner, in the order in which they're held to the limit."""
    found = [("the outline", at) for at in survey["outline"]]
    for zone in survey["avoid"]:
        found += [(f'the area "{zone["name"]}"', at) for at in zone.get("outline") or [zone["center"]]]
    for kind in ("launch", "recovery"):
        found += [(f'the {kind} point "{site["name"]}"', site["at"]) for site in survey.get(f"{kind}_points", [])]
    for number, stretch in enumerate(survey.get("flown", []), 1):
        found += [(f"flown stretch {number}", stretch[end]) for end in ("from", "to")]
    return found


def random_survey(rng):
    frame = Frame(rng.choice(ORIGINS), places=2)
    anywhere = lambda reach: complex(rng.uniform(-reach, reach), rng.uniform(-reach, reach))

    def ring(center, size, corners):
        bearings = [(index + rng.uniform(0, 0.8)) * 360 / corners for index in range(corners)]
        return frame.polygon(center + unit(bearing) * size * rng.uniform(0.3, 1) for bearing in bearings)

    def zone():
        center, kind = anywhere(450), rng.randrange(3)
        if kind == 0:
            return {"center": frame.at(center), "radius_m": rng.randint(1, 90)}
        if kind == 1:
            return ring(center, rng.uniform(20, 220), rng.randint(4, 12))
        wall = unit(15 * rng.randrange(24)) * rng.uniform(50, 400)
        return frame.polygon(center + wall * corner for corner in (-1, 1, 1 + 0.02j, -1 + 0.02j))

    survey = {
        **ring(0, 550, rng.randint(4, 10)),
        "avoid": [{"name": "zone", **zone()} for _ in range(rng.randrange(9))],
        "clearance_m": rng.choice([0, 3, 20]),
        "current": {"speed_mps": rng.choice([0, 0.3, 1.0]), "toward_deg": rng.randrange(360)},
        "sonar": {"width_m": rng.randint(25, 120), "overlap_percent": rng.choice([0, 20])},
        "robot": {"speed_mps": 1.5, "turn_radius_m": rng.choice([2, 10, 30]), "power_w": 120,
                  "battery_wh": rng.choice([50, 100, 400]), "reserve_percent": rng.choice([0, 25])},
    }
    for kind in ["launch_points", "recovery_points"][:rng.randint(1, 2)]:
        spots = (frame.at(anywhere(600)) for _ in range(1000))
        clear = (at for at in spots if Robot(survey).room_at(complex(*at)) > 0.2)
        survey[kind] = [{"name": f"site{index}", "at": next(clear)} for index in range(rng.randint(1, 3))]
    return survey


def with_lead_in(draw):
    """Returns a way to draw the same surveys, but with lead-ins."""
    def draw_with_lead_in(rng):
        survey = draw(rng)
        survey["sonar"]["lead_in_m"] = rng.choice([1, 7.25, 30, 30, 120, 1000])
        return survey
    return draw_with_lead_in


def large_fjord(shore_corners=300):
    """A fjord of 8 km by 2 km, with so many corners on each shore, 20 round fish farms and three boats."""
    length = 8000

    def shore(sign):
        xs = [length * index / (shore_corners - 1) for index in range(shore_corners)]
        water = [[x, sign * (900 + 150 * math.sin(x / 400 + sign) + 25 * math.sin(x / 70))] for x in xs]
        return {"name": "shore", "outline": water + [[length, sign * 1500], [0, sign * 1500]]}

    farms = [{"name": "farm", "center": [300 + 370 * index, 500 * math.sin(index * 2.4)], "radius_m": 40}
             for index in range(20)]
    return {
        **Frame().box(-1000j, length + 1000j),
        "avoid": [shore(1), shore(-1)] + farms,
        "clearance_m": 10,
        "launch_points": [{"name": f"boat {x}", "at": [x, -640]} for x in (1000, 4000, 7000)],
        "current": {"speed_mps": 0.3, "toward_deg": 90},
        "sonar": {"width_m": 30, "overlap_percent": 10},
        "robot": {"speed_mps": 1.5, "turn_radius_m": 8, "power_w": 140, "battery_wh": 900, "reserve_percent": 20},
    }


def for_each_survey(check, count, draw=random_survey):
    """Returns what check(survey, rng) does for each seed."""
    first, last = map(int, sys.argv[1:]) if sys.argv[1:] else (1, count)
    results = []
    for seed in range(first, last + 1):
        rng = random.Random(seed)
        survey = draw(rng)
        try:
            results.append(check(survey, rng))
        except BaseException:
            print(f"seed {seed}: {json.dumps(survey)}")
            raise
    return results
