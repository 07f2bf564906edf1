#!/usr/bin/env python3
"""Plans surveys with a slip that puts most of the ground out of range, which has to show promptly."""
from program import OUT_OF_RANGE, Plan
from surveys import for_each_survey, random_survey

CPU_SECONDS = 30  # These take a second or two. Work that is quadratic in a pass's length takes far longer.


def slipped_survey(rng):
    """A corner is tens of kilometers off, for a small robot, or the battery is in kWh."""
    survey = random_survey(rng)
    if rng.random() < 0.5:
        max(survey["outline"], key=lambda corner: corner[1])[1] += rng.uniform(24_000, 96_000)
        survey["outline"] = sorted(survey["outline"], key=lambda corner: corner[1])[-3:]
        survey["robot"]["battery_wh"] /= 20
        survey["sonar"]["width_m"] /= 20
    else:
        survey["robot"]["battery_wh"] /= 1000
        survey["sonar"]["width_m"] /= 50
    return survey


def check(survey, _):
    plan = Plan(survey, "--heading", "0", cpu_seconds=CPU_SECONDS)
    assert any(reason == OUT_OF_RANGE for *_, reason in plan.uncovered)


if __name__ == "__main__":
    for_each_survey(check, 10, slipped_survey)
