import math { pi }
import ./chart { Zone }
import ./coverage
import ./ground
import ./layout
import ./patches { Patchwork }
import ./samples { Degrees, bay, block, disk, outlined, polygon, stretch }

// Returns the square meters of the bay that a stretch sees.
fn seen(zones: [Zone], flown: Stretch) -> F64 {
  survey = bay(zones)
  patches.area(Patchwork(ground.as_patches(survey)).within(of_stretch(survey.chart, flown)))
}

test "a stretch reaches a centimeter farther at each end and on each side" {
  flown = each(stretch(50.0, 100.0, 50.0, 200.0, 40.0), stretch(120.0, 180.0, 60.0, 100.0, 40.0))
  expect seen([], flown).is_near(100.02 * 40.02, 1e-6)
  expect seen([], stretch(50.0, 0.0, 50.0, 1e-200, 40.0)).is_near(0.01 * 40.02, 1e-6)
}

// This sees the whole bay, if nothing is in the way.
fn up_the_bay(x: F64) -> Stretch { stretch(x, 0.0, x, 400.0, 1000.0) }

test "a stretch doesn't see past an area, even one that's outside the outline" {
  expect seen([block(120.0, 100.0, 130.0, 200.0)], up_the_bay(100.0)).is_near(72_000.0, 1e-6)
  expect seen([block(-30.0, 100.0, -25.0, 200.0)], up_the_bay(-50.0)).is_near(60_000.0, 1e-6)
  hidden = 50.0 * 40.0 + 200.0 * pi
  expect seen([disk(50.0, 200.0, 20.0)], up_the_bay(100.0)).is_near(80_000.0 - hidden, 0.1)
}

test "a stretch sees nothing while it's inside an area" {
  expect seen([block(90.0, 100.0, 130.0, 200.0)], up_the_bay(100.0)).is_near(60_000.0, 1e-6)
  expect seen([disk(100.0, 200.0, 50.0)], up_the_bay(100.0)).is_near(60_000.0, 0.1)
  expect seen([block(50.0, 50.0, 150.0, 350.0)], stretch(99.0, 99.0, 99.0, 300.0, 500.0)) == 0.0

  // It's inside this circle for 80 m, and the circle hides its east side for 100 m.
  expect seen([disk(30.0, 200.0, 50.0)], up_the_bay(0.0)).is_near(60_000.0 + cusps(), 0.1)
}

// The ground between x = 0 and that circle, in the 10 m past each end of the chord.
fn cusps() -> F64 { 2.0 * 30.0 * 10.0 - (2500.0 * F64(0.8).acos() - 40.0 * 30.0) }

test "a stretch along an area's edge sees the open side" {
  expect seen([block(100.0, 100.0, 130.0, 200.0)], up_the_bay(100.0)).is_near(70_000.0, 1e-6)
}

test "an edge with very many corners casts its whole shadow" {
  ragged = List.filled_by(1001, step => (150.0 - 0.04 * F64(step), 100.0 + 0.0005 * F64(step)))
  wedge = outlined("wedge", polygon(ragged + [(110.0, 100.0)]))
  expect seen([wedge], up_the_bay(100.0)).is_near(80_000.0 - 90.0 * 0.5, 0.01)
}

test "passes see what's measured along lines" (heading: Degrees) {
  survey = bay([block(60.0, 100.0, 64.0, 250.0), disk(140.0, 300.0, 12.0)])
  runs = layout.lay_out(survey, F64(heading))
  sights = runs.map(run => of_pass(survey.chart, run, survey.sonar_width))
  unseen = patches.area(Patchwork(ground.as_patches(survey)).divide(sights).outside)
  expect unseen.is_near(coverage.measure(survey, F64(heading), runs).unseen, 15.0)
}
