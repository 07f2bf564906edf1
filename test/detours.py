#!/usr/bin/env python3
"""Plans surveys beside a long shore, where there's open sea to turn in, so the robot has no need to go far."""
from fly import fly_dive
from model import Robot
from plane import depth_in, edges, unit
from program import Plan
from surveys import ORIGINS, Frame, for_each_survey


def shore_survey(rng):
    """Passes along a shore, which may end at moles, with the sites close to their ends."""
    speed, current, still_radius = 1.5, rng.choice([0, 0, 0.4]), rng.choice([2, 15, 40])
    radius = still_radius * (1 + current / speed) ** 2
    clearance, lead_in = rng.choice([0, 5]), rng.choice([0, 0, 1, 20])
    width, length = radius * rng.uniform(0.3, 4), radius * rng.uniform(5, 30) + 2 * lead_in
    frame = Frame(rng.choice(ORIGINS), unit(15 * rng.randrange(24)))

    seaward = rng.choice([1j, -1j])
    shore = frame.box(-9000 - seaward * clearance, 9000 - seaward * 500)
    moles = [frame.box(x - seaward * 500, x + 500 + seaward * 9000) for x in (length + clearance, -clearance - 500)]
    survey = {
        **frame.box(0j, length + seaward * width * (rng.randint(1, 3) - 0.01)),
        "avoid": [{"name": "zone", **zone} for zone in [shore] + moles[:rng.randint(0, 2)]],
        "clearance_m": clearance,
        "current": {"speed_mps": current, "toward_deg": rng.randrange(360)},
        "sonar": {"width_m": width, "lead_in_m": lead_in},
        "robot": {"speed_mps": speed, "turn_radius_m": still_radius, "power_w": 120, "battery_wh": 10_000, "reserve_percent": 0},
    }
    for kind in ["launch_points", "recovery_points"][:rng.randint(1, 2)]:
        ends = (rng.choice([-lead_in, 0, length]) + seaward * width / 2 for _ in range(1000))
        spots = (frame.at(end + unit(rng.uniform(0, 360)) * radius * rng.uniform(0, 3)) for end in ends)
        survey[kind] = [{"name": "boat", "at": next(at for at in spots if Robot(survey).room_at(complex(*at)) > 0.11)}]
    return survey


def check(survey, _):
    robot, outline = Robot(survey), edges(survey["outline"])
    along = outline[0][1] - outline[0][0]
    plan = Plan(survey, "--heading", str(max(range(0, 360, 15), key=lambda heading: (along / unit(heading)).real)))
    assert plan.flown and not plan.uncovered, plan.uncovered
    for dive in plan.dives:
        fly_dive(survey, robot, dive)
        for waypoint in dive.waypoints:
            strayed = -depth_in(waypoint.at, outline)
            assert strayed < 6 * robot.turn_radius() + robot.lead_in, f"it goes {strayed:.0f} m from the outline"


if __name__ == "__main__":
    for_each_survey(check, 300, shore_survey)
