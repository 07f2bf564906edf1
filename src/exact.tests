import ./geometry { Point, Segment, point }

type Coordinate = Int where -40 <= it <= 40
type Distance = Int where 0 <= it <= 20

fn spot(x: Int, y: Int) -> Spot { Spot { x, y } }

fn Spot.point(self) -> Point { point(F64(@x), F64(@y)) }

fn square(keep_off: Size) -> List<Area> {
  [Area { corners: [spot(0, 0), spot(100, 0), spot(100, 100), spot(0, 100)], keep_off }]
}

test "a line may come as near as a centimeter more than the distance to keep" {
  expect is_line_clear(square(5), spot(-50, 106), spot(150, 106))
  expect not is_line_clear(square(5), spot(-50, 105), spot(150, 105))
  expect is_line_clear(square(4), spot(103, 104), spot(200, 200))
  expect not is_line_clear(square(5), spot(103, 104), spot(200, 200))
  expect not is_line_clear(square(0), spot(-50, 50), spot(150, 50))
}

test "a line that's deep inside an area isn't clear, and one in its notch is" {
  corners = [spot(0, 0), spot(100, 0), spot(100, 100), spot(50, 40), spot(0, 100)]
  notched = [Area { corners, keep_off: 1 }]
  expect not is_line_clear(notched, spot(10, 40), spot(20, 20))
  expect is_line_clear(notched, spot(45, 70), spot(55, 100))
  expect is_line_clear(notched, spot(-10, 40), spot(-10, 100))
}

// The claims only say that a line that's accepted is clear. This shows that no clear one is
// refused.
test "a line is accepted just when the planner's formula finds it clear" (
  numbers: [Coordinate; 8],
  keep_off: Distance,
) {
  ends = List.filled_by(4, index => spot(numbers[2 * index], numbers[2 * index + 1]))
  (line, edge) = (ends[..2].map(end => end.point()), ends[2..].map(end => end.point()))
  gap = Segment { from: line[0], to: line[1] }.gap_to(Segment { from: edge[0], to: edge[1] })
  expect is_line_clear([Area { corners: ends[2..], keep_off }], ends[0], ends[1])
    == (gap > F64(keep_off) + 1e-9)
}

test "nothing overflows between the far corners of the grid" {
  far = 2_100_000_000
  areas = [
    Area { corners: [spot(-far, far), spot(far, far), spot(-far, -far)], keep_off: 20_000_001 },
  ]
  expect is_line_clear(areas, spot(far, -far), spot(far, far - 30_000_000))
  expect not is_line_clear(areas, spot(far, -far), spot(far, far - 28_000_000))
}
