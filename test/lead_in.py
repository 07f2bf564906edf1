#!/usr/bin/env python3
"""Puts random surveys with lead-ins through the other scripts' checks, whose sonar sees only on passes."""
import extremes
import fly
import ground
import passes
import resume
from surveys import for_each_survey, random_survey, with_lead_in

if __name__ == "__main__":
    flown, uncovered = map(sum, zip(*for_each_survey(fly.check, 30, with_lead_in(random_survey))))
    print(f"{flown} passes flown, and {uncovered} uncovered")
    assert flown > uncovered > 0, "these surveys should be mostly, but not all, flyable"

    assert any(for_each_survey(ground.check, 20, with_lead_in(random_survey))), "some ground should be unseen"
    assert any(for_each_survey(passes.check, 30, with_lead_in(passes.hard_survey))), "some passes should be uncovered"
    assert any(pieces for _, pieces in for_each_survey(resume.check, 12, with_lead_in(random_survey))), "some passes should be kept in part"
    for draw in extremes.extreme_survey, extremes.widest_survey, extremes.resumed_survey:
        assert 0 in for_each_survey(extremes.check, 40, with_lead_in(draw)), "some of these surveys should have a dive"
