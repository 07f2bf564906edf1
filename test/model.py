"""What the scripts share: random surveys, and a model of the robot.

This is written from the words of SPEC.md and NOTES.md, and shares nothing with the program. To try
other surveys, pass a script a first and a last seed.
"""
import cmath
import json
import math
import random
import sys

PRINTED = 0.03  # how far, in meters, rounding the printed numbers may move a point
LIMIT = 100_000  # how far, in meters, a position may be from the outline's first corner


def unit(bearing):
    """Points are complex numbers, east + north * i."""
    return complex(math.sin(math.radians(bearing)), math.cos(math.radians(bearing)))


def edges(ring):
    corners = [complex(*corner) for corner in ring]
    return list(zip(corners, corners[1:] + corners[:1]))


def to_segment(p, a, b):
    share = ((p - a) / (b - a)).real if a != b else 0
    return abs(a + min(max(share, 0), 1) * (b - a) - p)


def depth_in(p, ring):
    """The distance from a ring's edge, which is negative outside it."""
    nearest = min(to_segment(p, a, b) for a, b in ring)
    if nearest == 0:
        return 0
    turns = [(b - p) / (a - p) for a, b in ring]
    return nearest if abs(sum(math.atan2(t.imag, t.real) for t in turns)) > 1 else -nearest


def distance_function(zone):
    if "center" in zone:
        return lambda p: abs(p - complex(*zone["center"])) - zone["radius_m"]
    ring = edges(zone["outline"])
    return lambda p: -depth_in(p, ring)


class Robot:
    def __init__(self, survey):
        self.spec = survey["robot"]
        self.current = survey["current"]["speed_mps"] * unit(survey["current"]["toward_deg"])
        self.zones = [distance_function(zone) for zone in survey["avoid"]]
        self.clearance = survey["clearance_m"]
        self.lead_in = survey["sonar"].get("lead_in_m", 0)

    def speed_along(self, course):
        drift = self.current / course
        return drift.real + math.sqrt(self.spec["speed_mps"] ** 2 - drift.imag ** 2)

    def turn_radius(self):
        return self.spec["turn_radius_m"] * (1 + abs(self.current) / self.spec["speed_mps"]) ** 2

    def room_at(self, p):
        return min([zone(p) for zone in self.zones], default=1e9) - self.clearance

    def check_clear(self, position_after, length):
        flown = 0
        while flown <= length:
            room = self.room_at(position_after(flown))
            assert room > 0, f"too near a forbidden area at {position_after(flown)}"
            flown += max(room, 0.02)

    def fly_line(self, start, end, course):
        """Returns the seconds that it takes."""
        length = abs(end - start)
        assert abs(start + length * course - end) < PRINTED + length * 0.001, "off course"
        self.check_clear(lambda flown: start + (end - start) * flown / max(length, 1e-9), length)
        return length / self.speed_along((end - start) / length if length > 20 else course)

    def fly_slight(self, start, end, courses, side, length):
        turn, radius = side * cmath.phase(courses[1] / courses[0]), self.turn_radius()
        assert length <= 0.1 and abs(abs(end - start) - length) < PRINTED, "not the leg's length"
        assert abs(turn - length / radius) < 0.002 + 0.005 / radius, "a corner"
        return self.fly_line(start, end, courses[0])

    def fly_arc(self, start, end, courses, center, side, length):
        radius = abs(start - center)
        spin = lambda flown: math.e ** (1j * side * flown / radius)
        assert abs(center + (start - center) * spin(length) - end) < 5 * PRINTED, "a turn misses"
        for at, course in zip((start, end), courses):
            assert abs(at + 1j * side * course * radius - center) < PRINTED + radius * 0.001, "a corner"
        self.check_clear(lambda flown: center + (start - center) * spin(flown), length)
        seconds = 0
        for step in range(100):
            course = courses[0] * spin(length * (step + 0.5) / 100)
            later = course * spin(radius * 1e-4)
            noses = [way * self.speed_along(way) - self.current for way in (course, later)]
            through_water = radius * 1e-4 / self.speed_along(course) * self.spec["speed_mps"]
            turn_radius = through_water / abs((noses[1] / noses[0]).imag)
            assert turn_radius > self.spec["turn_radius_m"] * 0.999 - PRINTED, "too tight a turn"
            seconds += length / 100 / self.speed_along(course)
        return seconds


def random_survey(rng):
    origin = rng.choice([0j, complex(297_000, 6_700_000)])
    pair = lambda p: [round((origin + p).real, 2), round((origin + p).imag, 2)]
    anywhere = lambda reach: complex(rng.uniform(-reach, reach), rng.uniform(-reach, reach))

    def ring(center, size, corners):
        bearings = [(index + rng.uniform(0, 0.8)) * 360 / corners for index in range(corners)]
        return [pair(center + unit(bearing) * size * rng.uniform(0.3, 1)) for bearing in bearings]

    def zone():
        center, kind = anywhere(450), rng.randrange(3)
        if kind == 0:
            return {"center": pair(center), "radius_m": rng.randint(1, 90)}
        if kind == 1:
            return {"outline": ring(center, rng.uniform(20, 220), rng.randint(4, 12))}
        wall = unit(15 * rng.randrange(24)) * rng.uniform(50, 400)
        return {"outline": [pair(center + wall * corner) for corner in (-1, 1, 1 + 0.02j, -1 + 0.02j)]}

    survey = {
        "outline": ring(0, 550, rng.randint(4, 10)),
        "avoid": [{"name": "zone", **zone()} for _ in range(rng.randrange(9))],
        "clearance_m": rng.choice([0, 3, 20]),
        "current": {"speed_mps": rng.choice([0, 0.3, 1.0]), "toward_deg": rng.randrange(360)},
        "sonar": {"width_m": rng.randint(25, 120), "overlap_percent": rng.choice([0, 20])},
        "robot": {"speed_mps": 1.5, "turn_radius_m": rng.choice([2, 10, 30]), "power_w": 120,
                  "battery_wh": rng.choice([50, 100, 400]), "reserve_percent": rng.choice([0, 25])},
    }
    for kind in ["launch_points", "recovery_points"][:rng.randint(1, 2)]:
        spots = (pair(anywhere(600)) for _ in range(1000))
        clear = (at for at in spots if Robot(survey).room_at(complex(*at)) > 0.2)
        survey[kind] = [{"name": f"site{index}", "at": next(clear)} for index in range(rng.randint(1, 3))]
    return survey


def with_lead_in(draw):
    """Returns a way to draw the same surveys, but with lead-ins."""
    def draw_with_lead_in(rng):
        survey = draw(rng)
        survey["sonar"]["lead_in_m"] = rng.choice([1, 7.25, 30, 30, 120, 1000])
        return survey
    return draw_with_lead_in


def positions(survey):
    """Returns each position, after its owner, in the order in which they're held to the limit."""
    found = [("the outline", at) for at in survey["outline"]]
    for zone in survey["avoid"]:
        found += [(f'the area "{zone["name"]}"', at) for at in zone.get("outline") or [zone["center"]]]
    for kind in ("launch", "recovery"):
        found += [(f'the {kind} point "{site["name"]}"', site["at"]) for site in survey.get(f"{kind}_points", [])]
    for number, stretch in enumerate(survey.get("flown", []), 1):
        found += [(f"flown stretch {number}", stretch[end]) for end in ("from", "to")]
    return found


def for_each_survey(check, count, draw=random_survey):
    """Returns what check(survey, rng) does for each seed."""
    first, last = map(int, sys.argv[1:]) if sys.argv[1:] else (1, count)
    results = []
    for seed in range(first, last + 1):
        rng = random.Random(seed)
        survey = draw(rng)
        try:
            results.append(check(survey, rng))
        except BaseException:
            print(f"seed {seed}: {json.dumps(survey)}")
            raise
    return results
