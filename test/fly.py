#!/usr/bin/env python3
"""Plans random surveys with the built program, and flies the waypoints that it prints, in small steps."""
import re

from model import PRINTED, Robot
from plane import unit
from program import NUMBER, Plan
from surveys import for_each_survey


def fly_dive(survey, robot, dive):
    """Returns the watt-hours that the dive says it uses."""
    lines, rows = dive
    launch, recovery = re.fullmatch(r"Dive \d+: from (\w+) to (\w+)", lines[0]).groups()
    site = lambda sites, name: next(complex(*s["at"]) for s in sites if s["name"] == name)
    at, course, seconds, passes = site(survey["launch_points"], launch), None, 0, []
    meters, before = 0, None
    for index, (number, to, bearing, length, used, how) in enumerate(rows):
        new_course = unit(bearing)
        assert number == index and (how == "launch") == (index == 0)
        assert (before == "lead-in") == (how.startswith("pass ") and robot.lead_in > 0), f"{how} after {before}"
        assert how != "lead-in" or length == round(robot.lead_in, 2), "not the whole lead-in"
        if how == "launch":
            assert abs(to - at) < PRINTED, "not at the launch point"
        elif turn := re.fullmatch(rf"(left|right) turn around \({NUMBER}, {NUMBER}\)", how):
            center, side = complex(float(turn[2]), float(turn[3])), 1 if turn[1] == "left" else -1
            assert length > 0.1, "too short for its ends to say how far to turn"
            seconds += robot.fly_arc(at, to, (course, new_course), center, side, length)
        elif how.startswith("slight "):
            side = {"slight left": 1, "slight right": -1}[how]
            seconds += robot.fly_slight(at, to, (course, new_course), side, length)
        else:
            assert abs(new_course - course) < 0.002, "a corner"
            assert abs(abs(to - at) - length) < PRINTED, "not the leg's length"
            seconds += robot.fly_line(at, to, course)
            if how not in ("straight", "lead-in"):
                passes.append(how.removeprefix("pass "))
        at, course, meters, before = to, new_course, meters + length, how
        spent = seconds * robot.spec["power_w"] / 3600
        assert spent * 0.9995 <= used <= spent * 1.03 + 0.02, f"{used} Wh, and not {spent}"

    recovery_points = survey.get("recovery_points", survey["launch_points"])
    assert abs(at - site(recovery_points, recovery)) < PRINTED, "not at the recovery point"
    battery, reserve = robot.spec["battery_wh"], robot.spec["reserve_percent"]
    assert used <= battery * (1 - reserve / 100) + 0.01, "into the reserve"
    assert lines[1] == "Passes: " + ", ".join(passes)

    totals = rf"{NUMBER} m in {NUMBER} min, using {used:.2f} Wh and leaving {NUMBER}%"
    length, minutes, left = map(float, re.fullmatch(totals, lines[2]).groups())
    assert abs(length - meters) <= 0.5 + 0.005 * len(rows), f"{length} m, and not {meters}"
    assert seconds * 0.9995 - 3 <= minutes * 60 <= seconds * 1.03 + 3, f"{minutes} min, and not {seconds} s"
    assert left >= reserve and abs(left - 100 * (1 - used / battery)) <= 0.01 + 1 / battery
    return used


def check_summary(survey, plan, used):
    """`used` has the watt-hours of each dive."""
    robot, speed, toward = survey["robot"], survey["current"]["speed_mps"], survey["current"]["toward_deg"]
    count = len(plan.flown) + len(plan.uncovered)
    assert plan.summary["Passes"] == f"{count}, with {len(plan.uncovered)} uncovered"
    assert sorted(each[0] for each in plan.flown + plan.uncovered) == list(range(1, count + 1))

    total = float(re.fullmatch(rf"{len(used)}, using {NUMBER} Wh in all", plan.summary["Dives"])[1])
    assert -1e-6 < sum(used) - total <= 0.01 * len(used), "the dives don't add up"
    assert plan.summary["Battery"] == "{battery_wh:.2f} Wh, with a reserve of {reserve_percent:.2f}%".format(**robot)
    assert plan.summary["Current"] == (f"{speed:.2f} m/s toward {toward:.1f} degrees" if speed else "none")
    radius = robot["turn_radius_m"] * (1 + speed / robot["speed_mps"]) ** 2
    assert plan.summary["Turns"] == f"{radius:.2f} m in radius over the ground"
    lead_in = Robot(survey).lead_in
    assert plan.summary.get("Lead-in") == (f"{lead_in:.2f} m before each pass" if lead_in else None)


def check(survey, _):
    """Returns how many passes are flown, and how many are uncovered."""
    plan, robot = Plan(survey), Robot(survey)
    check_summary(survey, plan, [fly_dive(survey, robot, dive) for dive in plan.dives])
    return len(plan.flown), len(plan.uncovered)


if __name__ == "__main__":
    flown, uncovered = map(sum, zip(*for_each_survey(check, 60)))
    print(f"{flown} passes flown, and {uncovered} uncovered")
    assert flown > 2 * uncovered > 0, "these surveys should be mostly, but not all, flyable"
