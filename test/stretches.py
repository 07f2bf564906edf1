#!/usr/bin/env python3
"""Plans surveys whose passes end on half centimeters, where one point could be rounded two ways."""
from plane import ends
from program import Plan
from surveys import Frame, for_each_survey


def tied_survey(rng):
    """A box whose passes may be cut by the battery or by a flown stretch."""
    east, north = rng.choice([(0, 0), (-60, -60), (297_000, 6_700_000)])
    west, south = (origin + rng.randrange(2000) * 0.01 + 0.005 for origin in (east, north))
    across, up = (50 * rng.randint(1, 4) for _ in "xy")
    survey = {
        **Frame().box(complex(west, south), complex(west + across, south + up)),
        "launch_points": [{"name": "quay", "at": [west + rng.randint(-100, 300), south + rng.randint(-100, 300)]}],
        "sonar": {"width_m": 50, "lead_in_m": rng.choice([0, 0, 20])},
        "robot": {"speed_mps": 1.5, "turn_radius_m": rng.randint(2, 40), "power_w": 120,
                  "battery_wh": rng.choice([15, 500]), "reserve_percent": 20},
    }
    crossing = {"from": [west, south + 20], "to": [west + across, south + 20], "width_m": 60}
    return {**survey, "flown": rng.choice([[], [crossing]])}


def check(survey, rng):
    """Returns how many passes are flown."""
    plan = Plan(survey, "--heading", str(90 * rng.randrange(4)), "--stretches", had_passes=True)
    listed = list(map(ends, plan.stretches))
    assert listed == [each[1:] for each in plan.flown], "the stretches aren't the waypoints"
    cuts = {end for each in plan.flown + plan.uncovered for end in each[1:3]}
    assert not any(0 < abs(cut - other) < 0.02 for cut in cuts for other in cuts), "a cut is printed two ways"
    return len(listed)


if __name__ == "__main__":
    assert any(for_each_survey(check, 500, tied_survey)), "some of these surveys should have a dive"
