import ./layout
import ./legs { straight }
import ./samples { bay, block, pose, stretch }

fn after(flown: [Stretch], survey: Survey = bay()) -> Progress {
  progress(Survey { ..survey, flown }) else panic("something was flown")
}

test "flown ground is survey ground only, and overlaps count once" {
  up = stretch(0.0, -50.0, 0.0, 99.99, 99.98)
  expect after([up, up]).seen.is_near(5000.0, 1e-6)
  expect after([up, stretch(-9.0, 100.0, 99.99, 100.0, 19.98)]).seen.is_near(6500.0, 1e-6)
  expect after([up], bay([block(40.0, 0.0, 60.0, 30.0)])).seen.is_near(4700.0, 1e-6)
  expect after([stretch(900.0, 0.0, 900.0, 400.0, 50.0)]).seen == 0.0
}

test "ground is unseen only if neither a stretch nor a run sees it" {
  across = after([stretch(0.0, 100.0, 200.0, 100.0, 19.98)])
  expect across.coverage(bay(), layout.lay_out(bay(), 0.0)[1..]).unseen.is_near(50.0 * 380.0, 1e-6)
  expect across.coverage(bay(), layout.lay_out(bay(), 33.0)).gaps.outlines().is_empty()
}

// Returns what's left of a pass up the bay's west side, to the millimeter.
fn pieces_after(flown: [Stretch], survey: Survey = bay()) -> List<(F64, F64)> {
  after(flown, survey)
    .pieces(Survey { ..survey, flown }, straight(pose(25.0, 0.0, 0.0), 400.0))
    .map(span => { (span.low.round_to(3), span.high.round_to(3)) })
}

// Returns a stretch that sees that pass's swath from one y to the other.
fn between(south: F64, north: F64) -> Stretch {
  stretch(25.0, south + 0.01, 25.0, north - 0.01, 50.0)
}

test "a piece is kept for as long as any of its swath is unflown" {
  expect pieces_after([stretch(25.0, 0.0, 25.0, 400.0, 49.97)]) == [(0.0, 400.0)]
  expect pieces_after([stretch(25.0, 0.0, 25.0, 400.0, 49.98)]) == []

  // This sees from 50 m below its line to 50 m above it.
  slanted = stretch(-300.0, -125.0, 300.0, 325.0, 79.98)
  expect pieces_after([slanted]) == [(0.0, 87.5), (150.0, 400.0)]
}

test "a piece under 5 cm is dropped, and isn't joined to its neighbor" {
  expect pieces_after([between(100.0, 110.0), between(110.049, 400.0)]) == [(0.0, 100.0)]
  expect pieces_after([between(100.0, 110.0), between(110.05, 400.0)]) == [(0.0, 110.05)]
}

test "pieces are joined if they're less than the sonar's width apart" {
  expect pieces_after([between(100.0, 149.99)]) == [(0.0, 400.0)]
  expect pieces_after([between(100.0, 150.0)]) == [(0.0, 100.0), (150.0, 400.0)]
}

test "a piece isn't kept for unflown ground that an area hides from it" {
  walled = bay([block(40.0, 100.0, 42.0, 300.0)])
  expect pieces_after([stretch(20.0, 0.0, 20.0, 400.0, 60.0)], walled) == []
  expect pieces_after([stretch(45.0, 0.0, 45.0, 400.0, 90.0)], walled) == [(100.0, 300.0)]
}

type TenthsOfADegree = Int where 0 <= it < 3600
type Centimeters = Int where 5 <= it <= 3000

fn pasted(from: Point, to: Point, width: F64) -> Stretch {
  stretch(
    from.x.round_to(2),
    from.y.round_to(2),
    to.x.round_to(2),
    to.y.round_to(2),
    width.round_to(2),
  )
}

test "pasting a pass removes all of it, however short or slanted" (
  heading: TenthsOfADegree,
  length: Centimeters,
  is_backward: Bool,
) {
  survey = Survey { ..bay([block(130.0, 190.0, 131.0, 200.0)]), sonar_width: 150.0049 }
  line = straight(pose(100.0049, 199.9951, F64(heading) / 10.0), F64(length) / 100.0)
  run = if is_backward { line.reversed() } else { line }
  resumed = Survey { ..survey, flown: [pasted(run.start.at, run.end.at, survey.sonar_width)] }
  expect after(resumed.flown, survey).pieces(resumed, line).is_empty()
}

test "a stretch that's narrower than a pass, or off its line, isn't taken for it" {
  line = straight(pose(100.0, 200.0, 0.0), 1.0)
  flown =
    each(stretch(100.0, 200.0, 100.0, 201.0, 49.97), stretch(99.98, 200.0, 100.02, 201.0, 90.0))
  expect after([flown]).pieces(Survey { ..bay(), flown: [flown] }, line).size == 1
}

test "the rest of a pass that was broken off leaves no sliver unseen" (heading: TenthsOfADegree) {
  line = straight(pose(100.0, 200.0, F64(heading) / 10.0), 60.0)
  survey = Survey { ..bay(), flown: [pasted(line.start.at, line.pose_after(10.0).at, 50.0)] }
  [rest] = after(survey.flown).pieces(survey, line) else panic("one piece is left")
  run = straight(line.pose_after(rest.low), rest.length())
  unseen = after(survey.flown).coverage(survey, [run]).gaps.outlines()
  past_the_start = straight(line.pose_after(1.0), 59.0)
  expect Patchwork(unseen).within(sight.of_pass(survey.chart, past_the_start, 50.0)).is_empty()
}
