import ./layout
import ./samples { bay, block, stretch }
import ./survey { Stretch }

fn after(flown: [Stretch], survey: Survey = bay()) -> Progress {
  progress(Survey { ..survey, flown }) else panic("something was flown")
}

test "flown ground is survey ground only, and overlaps count once" {
  up = stretch(0.0, -50.0, 0.0, 99.99, 99.98)
  expect after([up, up]).seen.is_near(5000.0, 1e-6)
  expect after([up, stretch(-9.0, 100.0, 99.99, 100.0, 19.98)]).seen.is_near(6500.0, 1e-6)
  expect after([up], bay([block(40.0, 0.0, 60.0, 30.0)])).seen.is_near(4700.0, 1e-6)
  expect after([stretch(900.0, 0.0, 900.0, 400.0, 50.0)]).seen == 0.0
}

test "ground is unseen only if neither a stretch nor a run sees it" {
  across = after([stretch(0.0, 100.0, 200.0, 100.0, 19.98)])
  expect across.coverage(bay(), layout.lay_out(bay(), 0.0)[1..]).unseen.is_near(50.0 * 380.0, 1e-6)
  expect across.coverage(bay(), layout.lay_out(bay(), 33.0)).gaps.is_empty()
}
