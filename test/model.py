"""A model of the robot, written from the words of SPEC.md and NOTES.md. It shares nothing with the program."""
import cmath
import math

from plane import depth_in, edges, unit

MARGIN = 0.1  # how far, in meters, tracks stay beyond the clearance
PRINTED = 0.03  # how far, in meters, rounding the printed numbers may move a point
LIMIT = 100_000  # how far, in meters, a position may be from the outline's first corner


def distance_function(zone):
    if "center" in zone:
        return lambda p: abs(p - complex(*zone["center"])) - zone["radius_m"]
    ring = edges(zone["outline"])
    return lambda p: -depth_in(p, ring)


class Robot:
    def __init__(self, survey):
        self.spec = survey["robot"]
        self.current = survey["current"]["speed_mps"] * unit(survey["current"]["toward_deg"])
        self.zones = [distance_function(zone) for zone in survey["avoid"]]
        self.clearance = survey["clearance_m"]
        self.lead_in = survey["sonar"].get("lead_in_m", 0)

    def speed_along(self, course):
        drift = self.current / course
        return drift.real + math.sqrt(self.spec["speed_mps"] ** 2 - drift.imag ** 2)

    def turn_radius(self):
        return self.spec["turn_radius_m"] * (1 + abs(self.current) / self.spec["speed_mps"]) ** 2

    def room_at(self, p):
        return min([zone(p) for zone in self.zones], default=1e9) - self.clearance

    def check_clear(self, position_after, length):
        flown = 0
        while flown <= length:
            room = self.room_at(position_after(flown))
            assert room > 0, f"too near a forbidden area at {position_after(flown)}"
            flown += max(room, 0.02)

    def fly_line(self, start, end, course):
        """Returns the seconds that it takes."""
        length = abs(end - start)
        assert abs(start + length * course - end) < PRINTED + length * 0.001, "off course"
        self.check_clear(lambda flown: start + (end - start) * flown / max(length, 1e-9), length)
        return length / self.speed_along((end - start) / length if length > 20 else course)

    def fly_slight(self, start, end, courses, side, length):
        turn, radius = side * cmath.phase(courses[1] / courses[0]), self.turn_radius()
        assert length <= 0.1 and abs(abs(end - start) - length) < PRINTED, "not the leg's length"
        assert abs(turn - length / radius) < 0.002 + 0.005 / radius, "a corner"
        return self.fly_line(start, end, courses[0])

    def fly_arc(self, start, end, courses, center, side, length):
        radius = abs(start - center)
        spin = lambda flown: math.e ** (1j * side * flown / radius)
        assert abs(center + (start - center) * spin(length) - end) < 5 * PRINTED, "a turn misses"
        for at, course in zip((start, end), courses):
            assert abs(at + 1j * side * course * radius - center) < PRINTED + radius * 0.001, "a corner"
        self.check_clear(lambda flown: center + (start - center) * spin(flown), length)
        seconds = 0
        for step in range(100):
            course = courses[0] * spin(length * (step + 0.5) / 100)
            later = course * spin(radius * 1e-4)
            noses = [way * self.speed_along(way) - self.current for way in (course, later)]
            through_water = radius * 1e-4 / self.speed_along(course) * self.spec["speed_mps"]
            turn_radius = through_water / abs((noses[1] / noses[0]).imag)
            assert turn_radius > self.spec["turn_radius_m"] * 0.999 - PRINTED, "too tight a turn"
            seconds += length / 100 / self.speed_along(course)
        return seconds
