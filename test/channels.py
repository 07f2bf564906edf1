#!/usr/bin/env python3
"""Plans surveys whose only way out and home is a channel that has just room to circle in."""
import cmath
import math

from fly import fly_dive
from model import MARGIN, Robot
from plane import unit
from program import Plan
from surveys import ORIGINS, Frame, for_each_survey


def channel_survey(rng):
    """A walled basin that two banks cut in half, with the launch point and the ground in different halves."""
    speed, current, radius = 1.5, rng.choice([0, 0.5]), rng.choice([2, 5, 20])
    clearance = rng.choice([0, 10, 100, 500])
    size = rng.choice([100, 400, 2000])
    half_width = 1.01 * radius * (1 + current / speed) ** 2 + clearance + MARGIN
    far = 3 * (size + half_width) + 300
    frame = Frame(rng.choice(ORIGINS), unit(rng.uniform(0, 360)), places=2)

    def bank(side):
        """Reaches from the basin's wall to the channel, which runs along the imaginary axis."""
        kind, tip, radius = rng.choice(["round", "straight", "point", "ragged"]), side * half_width, size * rng.uniform(0.3, 1)
        center = tip + side * radius
        spit = frame.box(center - 1j, side * 2 * far + 1j)
        if kind == "round":
            return [spit, {"center": frame.at(center), "radius_m": radius}]
        if kind == "straight":
            return [spit, frame.box(tip - 1j * size, center + 1j * size)]
        if kind == "point":
            return [spit, frame.polygon([tip, center + 1j * size * rng.random(), center - 1j * size * rng.random()])]
        corners, roughness = rng.randint(8, 60), rng.choice([0, 0.03, 0.3])
        reach = lambda index: radius * (1 - roughness * rng.random() * (index > 0))
        return [spit, frame.polygon([center - side * cmath.rect(reach(index), math.tau * index / corners) for index in range(corners)])]

    walls = [frame.box(far * way * (2 - 2j), far * way * (2.1 + 2j)) for way in (1, 1j, -1, -1j)]
    launch, ground = (complex(rng.uniform(-far, far), side * far) for side in (-1, 1))
    return {
        **frame.box(ground, ground + 100 + 100j),
        "avoid": [{"name": "zone", **zone} for zone in walls + bank(1) + bank(-1)],
        "clearance_m": clearance,
        "launch_points": [{"name": "quay", "at": frame.at(launch)}],
        "current": {"speed_mps": current, "toward_deg": rng.randrange(360)},
        "sonar": {"width_m": 200},
        "robot": {"speed_mps": speed, "turn_radius_m": radius, "power_w": 120, "battery_wh": 10_000, "reserve_percent": 0},
    }


def check(survey, _):
    plan = Plan(survey, "--heading", "0")
    assert plan.flown and not plan.uncovered, plan.uncovered
    for dive in plan.dives:
        fly_dive(survey, Robot(survey), dive)


if __name__ == "__main__":
    for_each_survey(check, 150, channel_survey)
