#!/usr/bin/env python3
"""Checks where each numbered pass starts and ends, and the reason that an uncovered one is given."""
import cmath
import collections
import math

from model import MARGIN, PRINTED, Robot
from plane import levels, pair, shape_of, spans_in, to_segment, unit
from program import NO_ROUTE, OUT_OF_RANGE, Plan
from surveys import for_each_survey, has_room_at_sites, random_survey


def has_room(robot, position_after, length):
    """Whether a track keeps the margin with some to spare, so that the planner has to accept it."""
    flown = 0
    while flown <= length:
        spare = robot.room_at(position_after(flown)) - MARGIN - 2 * PRINTED
        if spare < 0:
            return False
        flown += max(spare, 0.02)
    return True


def can_circle(robot, at, course):
    radius = robot.turn_radius()
    return any(has_room(robot, lambda flown: center + cmath.rect(radius, flown / radius), math.tau * radius)
               for center in (at + 1j * course * radius, at - 1j * course * radius))


def lanes(survey, ring):
    """Returns each lane's x, and the band of x that's nearer to it than to any other."""
    low, *_, high = sorted(a.real for a, _ in ring)
    width = survey["sonar"]["width_m"]
    gaps = math.ceil((high - low - width) / (width * (1 - survey["sonar"]["overlap_percent"] / 100)))
    xs = [low + width / 2 + (high - low - width) * at / gaps for at in range(gaps + 1)] if gaps > 0 else [(low + high) / 2]
    borders = [low] + [(a + b) / 2 for a, b in zip(xs, xs[1:])] + [high]
    return list(zip(xs, zip(borders, borders[1:])))


def check_ends(survey, robot, plan):
    across, course = unit(plan.heading + 90), unit(plan.heading)  # Dividing by `across` puts the heading on y.
    ring = shape_of(survey, lambda p: p / across)
    assert all(((end - start) / course).real > 0 for _, start, end, _ in plan.uncovered), "listed backward"
    waiting = [(start / across, end / across) for _, start, end, *_ in sorted(plan.flown + plan.uncovered)]
    step = max(robot.turn_radius() / 8, 0.25)
    for x, (left, right) in lanes(survey, ring):
        has_ground = lambda y: any(low < right and left < high for low, high in spans_in(ring, y))
        lane = []
        while waiting and all(abs(end.real - x) < PRINTED for end in waiting[0]):
            lane.append(sorted(end.imag for end in waiting.pop(0)))
        assert all(one[1] < other[0] + PRINTED for one, other in zip(lane, lane[1:])), "out of order"
        is_covered = lambda y: any(low < y < high for low, high in lane)
        world = lambda y: complex(x, y) * across

        # A pass goes on until the ground ends, another takes over, or there's no room to turn.
        for low, high in lane:
            robot.check_clear(lambda flown: world(low + flown), high - low)
            for end, onward in ((low, -1), (high, 1)):
                assert high - low < 0.2 or has_ground(end - onward * 0.1), f"{world(end)} is past the ground"
                beyond = end + onward * PRINTED
                if has_ground(beyond) and not is_covered(beyond):
                    is_at_wall = robot.room_at(world(end)) < MARGIN + 2 * PRINTED
                    assert is_at_wall or not can_circle(robot, world(end + onward * step), course), f"{world(end)} is short"

        low, *_, high = sorted(levels(ring))
        for y in range(int(low), int(high), 10):
            if has_ground(y) and not any(is_covered(y + slip) for slip in (-PRINTED, PRINTED)):
                assert robot.room_at(world(y)) < 2 * robot.turn_radius() + step + 1, f"{world(y)} has no pass"
    assert not waiting, f"pass {len(plan.flown + plan.uncovered) - len(waiting) + 1} is off its lane"


def plain_way(robot, at, course, site, way):
    """The seconds for one turn and then a line to the site, or none if neither turn has room.

    If `way` is -1, that track is flown backward, from the site.
    """
    radius, found = robot.turn_radius(), []
    for side in (1, -1):
        center = at + 1j * side * course * radius
        if abs(site - center) > radius:
            line = math.sqrt(abs(site - center) ** 2 - radius ** 2)
            last = (site - center) / complex(line, -side * radius)
            sweep = side * cmath.phase(last / course) % math.tau
            spin = lambda angle: cmath.rect(1, side * angle)
            if (has_room(robot, lambda flown: center + (at - center) * spin(flown / radius), sweep * radius)
                    and has_room(robot, lambda flown: site - last * flown, line)):
                pace = sum(1 / robot.speed_along(way * course * spin(sweep * (k + 0.5) / 50)) for k in range(50)) / 50
                found.append((sweep * radius + line, sweep * radius * pace + line / robot.speed_along(way * last)))
    return min(found)[1] if found else None


def plain_dive(survey, robot, start, end):
    """The watt-hours for a dive to this pass alone that needs no detour, which is infinite if there's none."""
    def quickest(at, course, sites, way):
        times = [plain_way(robot, at, course, complex(*site["at"]), way) for site in sites]
        return min((time for time in times if time is not None), default=math.inf)

    course = (end - start) / abs(end - start)
    entry = start - course * robot.lead_in
    if robot.lead_in and not has_room(robot, lambda flown: entry + course * flown, robot.lead_in):
        return math.inf
    seconds = (quickest(entry, -course, survey["launch_points"], -1) + abs(end - entry) / robot.speed_along(course)
               + quickest(end, course, survey.get("recovery_points", survey["launch_points"]), 1))
    return seconds * robot.spec["power_w"] / 3600


def check_reasons(survey, robot, plan):
    usable = robot.spec["battery_wh"] * (1 - robot.spec["reserve_percent"] / 100)
    tireless = Plan({**survey, "robot": {**robot.spec, "battery_wh": 1_000_000}}, "--heading", str(plan.heading))
    assert all(reason == NO_ROUTE for *_, reason in tireless.uncovered)
    for number, start, end, reason in plan.uncovered:
        energy = min(plain_dive(survey, robot, start, end), plain_dive(survey, robot, end, start))
        assert energy * 1.03 > usable, f"pass {number} takes only {energy} Wh"
        if reason == NO_ROUTE:
            assert energy == math.inf, f"pass {number} has a plain way out and home"
            assert not any({start, end} == {a, b} for _, a, b in tireless.flown), f"pass {number} has a route"
        else:
            assert reason == OUT_OF_RANGE
            is_flown = any(to_segment((start + end) / 2, a, b) < PRINTED for _, a, b in tireless.flown)
            assert is_flown, f"a larger battery doesn't reach pass {number}"


def hard_survey(rng):
    """A random survey with a smaller battery, and a walled pool if its sites leave room for one."""
    survey = random_survey(rng)
    survey["robot"]["battery_wh"] = rng.choice([30, 45, 70])
    center = complex(*rng.choice(survey["outline"]))
    corners = [center + unit(bearing) * rng.uniform(80, 200) for bearing in range(0, 360, 90)]
    walls = [{"name": "wall", "outline": [pair(p) for p in (a, b, b + (b - center) / 9, a + (a - center) / 9)]}
             for a, b in zip(corners, corners[1:] + corners[:1])]
    walled = {**survey, "avoid": survey["avoid"] + walls}
    return walled if has_room_at_sites(walled) else survey


def check(survey, rng):
    """Returns the reasons that are given."""
    plan, robot = Plan(survey, "--heading", str(rng.randrange(360))), Robot(survey)
    check_ends(survey, robot, plan)
    check_reasons(survey, robot, plan)
    return [reason for *_, reason in plan.uncovered]


if __name__ == "__main__":
    reasons = collections.Counter(sum(for_each_survey(check, 40, hard_survey), []))
    print(dict(reasons))
    assert len(reasons) == 2, "these surveys should leave passes uncovered for both reasons"
