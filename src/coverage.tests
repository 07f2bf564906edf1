import math { pi }
import ./layout
import ./legs { straight }
import ./samples { Degrees, bay, block, disk, polygon, pose }

type Width = Int where 20 <= it <= 500

test "with nothing in the way, the passes see all of a ragged outline" (
  heading: Degrees,
  width: Width,
) {
  outline = polygon([(0.0, 0.0), (300.0, 20.0), (120.0, 150.0), (310.0, 400.0), (-40.0, 330.0)])
  survey = Survey { ..bay(), outline, sonar_width: F64(width), spacing: F64(width) }
  coverage = measure(survey, F64(heading), layout.lay_out(survey, F64(heading)))
  expect coverage.gaps.outlines().is_empty()
  expect coverage.ground.is_near(outline.signed_area(), 1.0)
}

test "a pass that isn't flown leaves its swath unseen" {
  coverage = measure(bay(), 0.0, layout.lay_out(bay(), 0.0)[1..])
  expect coverage.unseen.is_near(50.0 * 400.0, 0.1)
  expect coverage.gaps is :strips(strips)
    and strips.all(strip => strip.line.from.x == 0.0 and strip.line.to.x == 50.0)
}

test "a gap of a centimeter between two passes is found" {
  survey = Survey { ..bay(), sonar_width: 200.0 }
  runs = [straight(pose(100.0, 0.0, 0.0), 123.45), straight(pose(100.0, 400.0, 180.0), 276.54)]
  expect measure(survey, 0.0, runs).unseen.is_near(2.0, 0.01)
}

test "forbidden ground isn't counted, even where areas overlap" {
  coverage = measure(bay([disk(100.0, 100.0, 50.0), disk(110.0, 100.0, 20.0)]), 30.0, [])
  expect coverage.ground.is_near(80_000.0 - 2500.0 * pi, 20.0)
  expect coverage.seen().abs() < 0.01
}

test "the sonar doesn't see past a forbidden area" {
  survey = Survey { ..bay([block(120.0, 100.0, 130.0, 200.0)]), sonar_width: 200.0 }
  coverage = measure(survey, 0.0, [straight(pose(100.0, 0.0, 0.0), 400.0)])
  expect coverage.unseen.is_near(70.0 * 100.0, 0.1)
}

test "a pass reaches the tip of a corner that its lane only just takes in" {
  outline = polygon([(0.0, 0.0), (300.0, 20.0), (120.0, 150.0), (310.0, 400.0), (-40.0, 330.0)])
  (heading, width) = each((263.0, 29.0), (8.0, 44.0), (25.0, 167.0), (156.0, 209.0))
  survey = Survey { ..bay(), outline, sonar_width: width, spacing: width }
  expect measure(survey, heading, layout.lay_out(survey, heading)).gaps.outlines().is_empty()
}
