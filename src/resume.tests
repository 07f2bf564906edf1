import ./layout
import ./legs { straight }
import ./samples { bay, block, pose, stretch }
import ./survey { Stretch }

fn after(flown: [Stretch], survey: Survey = bay()) -> Progress {
  progress(Survey { ..survey, flown }) else panic("something was flown")
}

test "flown ground is survey ground only, and overlaps count once" {
  up = stretch(0.0, -50.0, 0.0, 99.99, 99.98)
  expect after([up, up]).seen.is_near(5000.0, 1e-6)
  expect after([up, stretch(-9.0, 100.0, 99.99, 100.0, 19.98)]).seen.is_near(6500.0, 1e-6)
  expect after([up], bay([block(40.0, 0.0, 60.0, 30.0)])).seen.is_near(4700.0, 1e-6)
  expect after([stretch(900.0, 0.0, 900.0, 400.0, 50.0)]).seen == 0.0
}

test "ground is unseen only if neither a stretch nor a run sees it" {
  across = after([stretch(0.0, 100.0, 200.0, 100.0, 19.98)])
  expect across.coverage(bay(), layout.lay_out(bay(), 0.0)[1..]).unseen.is_near(50.0 * 380.0, 1e-6)
  expect across.coverage(bay(), layout.lay_out(bay(), 33.0)).gaps.is_empty()
}

// Returns what's left of a pass up the bay's west side, to the millimeter.
fn pieces_after(flown: [Stretch], survey: Survey = bay()) -> List<(F64, F64)> {
  after(flown, survey)
    .pieces(survey, straight(pose(25.0, 0.0, 0.0), 400.0))
    .map(span => { (span.low.round_to(3), span.high.round_to(3)) })
}

// Returns a stretch that sees that pass's swath from one y to the other.
fn between(south: F64, north: F64) -> Stretch {
  stretch(25.0, south + 0.01, 25.0, north - 0.01, 50.0)
}

test "a piece is kept for as long as any of its swath is unflown" {
  expect pieces_after([stretch(25.0, 0.0, 25.0, 400.0, 49.97)]) == [(0.0, 400.0)]
  expect pieces_after([stretch(25.0, 0.0, 25.0, 400.0, 49.98)]) == []

  // This sees from 50 m below its line to 50 m above it.
  slanted = stretch(-300.0, -125.0, 300.0, 325.0, 79.98)
  expect pieces_after([slanted]) == [(0.0, 87.5), (150.0, 400.0)]
}

test "a piece under 5 cm is dropped, and isn't joined to its neighbor" {
  expect pieces_after([between(100.0, 110.0), between(110.049, 400.0)]) == [(0.0, 100.0)]
  expect pieces_after([between(100.0, 110.0), between(110.05, 400.0)]) == [(0.0, 110.05)]
}

test "pieces are joined if they're less than the sonar's width apart" {
  expect pieces_after([between(100.0, 149.99)]) == [(0.0, 400.0)]
  expect pieces_after([between(100.0, 150.0)]) == [(0.0, 100.0), (150.0, 400.0)]
}

test "a piece isn't kept for unflown ground that an area hides from it" {
  walled = bay([block(40.0, 100.0, 42.0, 300.0)])
  expect pieces_after([stretch(20.0, 0.0, 20.0, 400.0, 60.0)], walled) == []
  expect pieces_after([stretch(45.0, 0.0, 45.0, 400.0, 90.0)], walled) == [(100.0, 300.0)]
}
