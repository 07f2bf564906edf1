import ./geometry { Polygon, direction_of, point }
import ./legs { straight }
import ./samples { Degrees, block, disk, outlined, pose }

test "a leg has to keep the clearance from a polygon and from a circle" {
  chart = Chart([block(0.0, 0.0, 100.0, 100.0), disk(300.0, 50.0, 20.0)], 5.0)
  expect chart.is_clear(straight(pose(-50.0, 105.2, 90.0), 500.0))
  expect not chart.is_clear(straight(pose(-50.0, 104.9, 90.0), 500.0))
  expect chart.is_clear(straight(pose(325.2, -50.0, 0.0), 500.0))
  expect not chart.is_clear(straight(pose(324.9, -50.0, 0.0), 500.0))
}

test "a turn that bulges into a zone isn't clear, though its ends are" {
  turn =
    pose(0.0, 0.0, 0.0).turning_circle(:right, 30.0).arc(direction_of(0.0), direction_of(180.0))
  expect not Chart([block(-500.0, 29.0, 500.0, 90.0)], 0.0).is_clear(turn)
  expect Chart([block(-500.0, 31.0, 500.0, 90.0)], 0.0).is_clear(turn)
  expect Chart([disk(30.0, 0.0, 29.0)], 0.0).is_clear(turn)
}

type Corners = Int where 3 <= it <= 200
type Meters = Int where -150 <= it <= 150

test "the fences give the same answer as measuring every edge" (
  count: Corners,
  x: Meters,
  y: Meters,
  from: Degrees,
  to: Degrees,
) {
  corners = List.filled_by(count, index => {
    direction_of(-360.0 * F64(index) / F64(count)) * (80.0 + F64(index * 7 % 11))
  })

  island = Polygon { corners }
  chart = Chart([outlined("island", island)], 5.0)
  start = pose(F64(x), F64(y), F64(from))
  turn = start.turning_circle(:left, 20.0).arc(start.course, direction_of(F64(to)))
  for leg in [straight(start, F64(to)), turn] {
    expect chart.is_clear(leg) == island.edges().all(edge => leg.gap_to(edge) >= 5.0 + margin)
  }
}

test "a point is near a zone if it's inside or within the clearance" {
  chart = Chart([block(0.0, 0.0, 100.0, 100.0), disk(300.0, 50.0, 20.0)], 5.0)
  expect chart.zone_near(point(50.0, 50.0))?.name == "block"
  expect chart.zone_near(point(300.0, 74.0))?.name == "disk"
  expect chart.zone_near(point(106.0, 50.0)) is none
}
