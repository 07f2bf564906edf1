import ./coverage
import ./layout
import ./samples { bay, disk, rectangle, site }

fn mark_at(survey: Survey, gaps: [Gap], x: F64, y: F64) -> Char? {
  grid = Grid.around(points_shown(survey))
  marks(survey, grid, gaps)[try grid.cell_at(point(x, y))]
}

test "each kind of ground has its mark" {
  survey = Survey { ..bay([disk(150.0, 300.0, 0.2)]), recovery_points: [site("boat", 230.0, 0.0)] }
  gaps = coverage.measure(bay(), 0.0, layout.lay_out(bay(), 0.0)[1..]).gaps
  expect mark_at(survey, gaps, 20.0, 200.0) == 'X'
  expect mark_at(survey, gaps, 70.0, 200.0) == '.'
  expect mark_at(survey, gaps, 150.0, 300.0) == '#'
  expect mark_at(survey, gaps, 220.0, 200.0) == ' '
  expect mark_at(survey, gaps, 25.0, -100.0) == 'L'
  expect mark_at(survey, gaps, 230.0, 0.0) == 'R'
}

test "a sliver that's far thinner than a character still shows" {
  gaps =
    coverage.measure(Survey { ..bay(), sonar_width: 49.99 }, 0.0, layout.lay_out(bay(), 0.0)).gaps
  expect mark_at(bay(), gaps, 100.0, F64(each(1..40)) * 10.0) == 'x'
}

test "the map fits a terminal, whatever the outline's shape and however far the launch" {
  (east, north) = each((90_000.0, 1.0), (1.0, 90_000.0), (0.2, 0.2))
  far = [site("harbor", 1e7, -1e7)]
  survey = Survey { ..bay(), outline: rectangle(0.0, 0.0, east, north), launch_points: far }
  drawn = draw(survey, coverage.measure(survey, 45.0, []).gaps)
  rows = drawn.lines().filter(line => line.starts_with("|"))
  expect rows.size <= 36 and rows.all(row => row.size <= 98)
  expect rows.any(row => row.has('x') or row.has('X'))
}

test "a launch or recovery point doesn't hide the unseen ground under it" {
  (launch, recovery) = ([site("buoy", 20.0, 100.0)], [site("boat", 20.0, 300.0)])
  survey = Survey { ..bay(), launch_points: launch, recovery_points: recovery }
  expect mark_at(survey, [], 20.0, 100.0) == 'L' and mark_at(survey, [], 20.0, 300.0) == 'R'

  gaps = coverage.measure(survey, 0.0, []).gaps
  expect mark_at(survey, gaps, 20.0, 100.0) == 'X' and mark_at(survey, gaps, 20.0, 300.0) == 'X'
}
