import ./chart { Chart, Zone }
import ./coverage
import ./geometry { direction_of }
import ./layout
import ./resume
import ./samples { Degrees, bay, disk, outlined, polygon, rectangle, site, stretch }

const no_gaps = Gaps.strips([])

fn mark_at(survey: Survey, gaps: Gaps, x: F64, y: F64) -> Char? {
  grid = Grid.around(points_shown(survey))
  marks(survey, grid, gaps)[try grid.cell_at(point(x, y))]
}

test "each kind of ground has its mark" {
  survey = Survey { ..bay([disk(150.0, 300.0, 0.2)]), recovery_points: [site("boat", 230.0, 0.0)] }
  gaps = coverage.measure(bay(), 0.0, layout.lay_out(bay(), 0.0)[1..]).gaps
  expect mark_at(survey, gaps, 20.0, 200.0) == 'X'
  expect mark_at(survey, gaps, 70.0, 200.0) == '.'
  expect mark_at(survey, gaps, 150.0, 300.0) == '#'
  expect mark_at(survey, gaps, 220.0, 200.0) == ' '
  expect mark_at(survey, gaps, 25.0, -100.0) == 'L'
  expect mark_at(survey, gaps, 230.0, 0.0) == 'R'
}

test "a sliver that's far thinner than a character still shows" {
  gaps =
    coverage.measure(Survey { ..bay(), sonar_width: 49.99 }, 0.0, layout.lay_out(bay(), 0.0)).gaps
  expect mark_at(bay(), gaps, 100.0, F64(each(1..40)) * 10.0) == 'x'
}

test "the map fits a terminal, whatever the outline's shape and however far the launch" {
  (east, north) = each((90_000.0, 1.0), (1.0, 90_000.0), (0.2, 0.2))
  far = [site("harbor", 1e7, -1e7)]
  survey = Survey { ..bay(), outline: rectangle(0.0, 0.0, east, north), launch_points: far }
  drawn = draw(survey, coverage.measure(survey, 45.0, []).gaps)
  rows = drawn.lines().filter(line => line.starts_with("|"))
  expect rows.size <= 36 and rows.all(row => row.size <= 98)
  expect rows.any(row => row.has('x') or row.has('X'))
}

test "a launch or recovery point doesn't hide the unseen ground under it" {
  (launch, recovery) = ([site("buoy", 20.0, 100.0)], [site("boat", 20.0, 300.0)])
  survey = Survey { ..bay(), launch_points: launch, recovery_points: recovery }
  expect mark_at(survey, no_gaps, 20.0, 100.0) == 'L'
    and mark_at(survey, no_gaps, 20.0, 300.0) == 'R'

  gaps = coverage.measure(survey, 0.0, []).gaps
  expect mark_at(survey, gaps, 20.0, 100.0) == 'X' and mark_at(survey, gaps, 20.0, 300.0) == 'X'
}

test "a site is drawn over an area, but with unseen ground the area shows again" {
  survey = Survey { ..bay([disk(19.5, 100.0, 0.2)]), launch_points: [site("buoy", 20.0, 100.0)] }
  expect mark_at(survey, no_gaps, 19.5, 100.0) == 'L'
  expect mark_at(survey, coverage.measure(survey, 0.0, []).gaps, 19.5, 100.0) == '%'
}

// With no passes all the ground is unseen, so each of these points on it has to be marked. Where
// there are areas, the ground between them is far narrower than a cell.
fn expect_marked(survey: Survey, heading: Int, from: Point, to: Point) {
  grid = Grid.around(points_shown(survey))
  drawn = marks(survey, grid, coverage.measure(survey, F64(heading), []).gaps)
  for step in 0..=2000 {
    cell = grid.cell_at(from.mix(to, F64(step) / 2000.0)) else panic("it's on the map")
    expect if survey.chart.zones.is_empty() { drawn[cell] is 'x' | 'X' } else { drawn[cell] == '%' }
  }
}

test "unseen ground shows in a cell that it only just reaches into" (heading: Degrees) {
  outline = polygon([(0.0, 0.0), (300.0, 20.0), (310.0, 400.0), (-40.0, 330.0)])
  expect_marked(Survey { ..bay(), outline }, heading, point(-39.9, 329.9), point(309.9, 399.9))
}

test "a thin channel that slants across the passes shows all along its length" {
  south = polygon([(-10.0, -10.0), (210.0, -10.0), (210.0, 201.1), (-10.0, 200.0)])
  north = polygon([(-10.0, 200.02), (210.0, 201.12), (210.0, 410.0), (-10.0, 410.0)])
  survey = bay([south, north].map(shape => outlined("bank", shape)))
  expect_marked(survey, 0, point(0.1, 200.06), point(199.9, 201.06))
}

test "a scrap of ground between three forbidden areas shows, though it's thinner than a slice" {
  west = polygon([(-10.0, 200.1), (210.0, 200.9), (210.0, 410.0), (-10.0, 410.0)])
  east = polygon([(-10.0, 200.9), (210.0, 200.1), (210.0, 410.0), (-10.0, 410.0)])
  south = polygon([(-10.0, -10.0), (210.0, -10.0), (210.0, 200.8), (-10.0, 200.15)])
  survey = bay([west, east, south].map(shape => outlined("bank", shape)))
  expect_marked(survey, 0, point(70.0, 200.388), point(100.0, 200.49))
}

test "a cell is marked as already seen only if stretches have seen all its ground" {
  // The stretches leave a crack of 2 mm at x = 50, and only the last pass isn't flown.
  flown = [stretch(25.0, 0.0, 25.0, 400.0, 49.978), stretch(75.0, 0.0, 75.0, 400.0, 49.978)]
  survey = Survey { ..bay([disk(75.0, 300.0, 18.0)]), flown }
  progress = resume.progress(survey) else panic("something was flown")
  gaps = progress.coverage(survey, layout.lay_out(bay(), 0.0)[..3]).gaps
  grid = Grid.around(points_shown(survey))
  drawn = marks(survey, grid, gaps, progress.unflown.patches())
  mark = each(
    (25.0, 200.0, 'o'),
    (50.0, 200.0, '.'),
    (125.0, 200.0, '.'),
    (175.0, 200.0, 'X'),
    (55.0, 290.0, '%'),
    (75.0, 300.0, '#'),
  )

  expect grid.cell_at(point(mark.0, mark.1)).map(cell => drawn[cell]) == mark.2
}

type Meters = Int where -30 <= it <= 430
type Doublings = Int where 0 <= it <= 12

// A round area, or a bar that may run any way, from 10 cm to 400 m in size.
data Figure { x: Meters, y: Meters, size: Doublings, bar: (Degrees, Doublings)? }

fn meters(size: Doublings) -> F64 { 0.1 * F64(1 << size) }

// Returns the area, and points that are spread all through it and just inside its border.
fn Figure.sampled(self) -> (Zone, List<Point>) {
  center = point(F64(@x), F64(@y))
  shares = List.filled_by(101, step => (F64(step) / 50.0 - 1.0) * 0.9999)
  (bearing, width) = @bar else {
    rays = List.filled_by(60, step => direction_of(3.0 * F64(step)) * meters(@size))
    inside = rays.flat_map(ray => shares.map(share => center + ray * share))
    return (disk(center.x, center.y, meters(@size)), inside)
  }

  along = direction_of(F64(bearing)) * meters(@size)
  aside = direction_of(F64(bearing)).perpendicular() * meters(width)
  corners =
    [along + aside, aside - along, -along - aside, along - aside].map(offset => center + offset)
  inside = shares.flat_map(ahead => shares.map(left => center + along * ahead + aside * left))
  (outlined("bar", Polygon { corners }), inside)
}

test "an area shows in each cell that it reaches into, and in no other" (
  figure: Figure,
  is_seen: Bool,
) {
  (zone, inside) = figure.sampled()
  survey = Survey { ..bay(), chart: Chart([zone], 20.0) }
  grid = Grid.around(points_shown(survey))
  gaps = if is_seen { no_gaps } else { coverage.measure(survey, 0.0, []).gaps }
  drawn = marks(survey, grid, gaps)
  for at in inside {
    expect drawn[grid.cell_at(at) else continue] is '#' | '%' | 'L'
  }

  for cell, mark in drawn {
    if mark is not '#' | '%' { continue }
    outline = grid.cell_outline(cell)
    expect match zone.shape {
      :circle(round) => outline.distance_to(round.center) <= round.radius + 1e-6
      :polygon(bar) => outline.contains(bar.corners[0])
        or bar.contains(outline.corners[0])
        or outline.edges().any(side => bar.edges().any(edge => side.gap_to(edge) <= 1e-6))
    }
  }
}

test "the outline shows in each cell that it reaches into" (
  bearing: Degrees,
  length: Doublings,
  width: Doublings,
) {
  (bar, inside) = Figure { x: 0, y: 0, size: length, bar: (bearing, width) }.sampled()
  survey = Survey { ..bay(), outline: bar.shape.core() }
  grid = Grid.around(points_shown(survey))
  drawn = marks(survey, grid, no_gaps)
  for at in inside {
    expect drawn[grid.cell_at(at) else panic("it's on the map")] is '.' | 'L'
  }
}

test "a gap and a shape reach into the same cells, unless they end on a border" (figure: Figure) {
  // No figure lines up with this grid, since its numbers aren't round.
  grid = Grid { west: -0.123, north: 400.456, cell_width: 9.87654, columns: 40, rows: 20 }
  outline = Figure { ..figure, bar: figure.bar else (0, 0) }.sampled().0.shape.core()
  expect grid.gap_mask([outline]) == grid.shape_mask(:polygon(outline))
}

test "a gap that ends on a cell's west border marks that cell, and a shape's side doesn't" {
  grid = Grid { west: 0.0, north: 2.0, cell_width: 1.0, columns: 3, rows: 1 }
  bar = rectangle(1.0, -10.0, 2.0, 10.0)
  expect grid.gap_mask([bar]) == [false, true, true]
  expect grid.shape_mask(:polygon(bar)) == [false, true, false]
}
