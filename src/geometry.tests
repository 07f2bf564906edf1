import ./samples { polygon }

fn segment(x1: F64, y1: F64, x2: F64, y2: F64) -> Segment {
  Segment { from: point(x1, y1), to: point(x2, y2) }
}

test "bearings run clockwise from north" {
  expect distance(direction_of(90.0), point(1.0, 0.0)) < 1e-12
  expect bearing_of(point(-1.0, 0.0)) == 270.0
  expect bearing_of(point(-1e-9, 1.0)) == 0.0
}

test "the gap between segments that cross, are parallel, are in line or are points" {
  base = segment(0.0, 0.0, 10.0, 0.0)
  expect base.gap_to(segment(5.0, -1.0, 5.0, 1.0)) == 0.0
  expect base.gap_to(segment(2.0, 3.0, 20.0, 3.0)) == 3.0
  expect base.gap_to(segment(14.0, 0.0, 20.0, 0.0)) == 4.0
  expect base.gap_to(segment(13.0, 4.0, 13.0, 4.0)) == 5.0
}

type Decimeters = Int where -999 <= it <= 999

test "pieces of one line are as far apart as their nearest ends, whatever the rounding" (
  x: Decimeters,
  y: Decimeters,
) {
  at = List.filled_by(20, step => point(F64(x * (step - 7)) / 10.0, F64(y * (step - 7)) / 10.0))
  pieces = at
    .flat_map(from => at.map(to => Segment { from, to }))
    .filter(piece => (piece.from.x, piece.from.y) < (piece.to.x, piece.to.y))
  for piece in pieces {
    for later in pieces.filter(each => (piece.to.x, piece.to.y) <= (each.from.x, each.from.y)) {
      expect piece.gap_to(later).is_near(distance(piece.to, later.from), 1e-9)
    }
  }
}

test "a notch is outside its polygon, even level with a corner" {
  notched = polygon([(0.0, 0.0), (10.0, 0.0), (10.0, 10.0), (5.0, 4.0), (0.0, 10.0)])
  expect notched.signed_area() == 70.0
  expect notched.is_simple()
  expect notched.contains(point(8.0, 4.0))
  expect not notched.contains(point(5.0, 6.0))
  expect not notched.contains(point(11.0, 4.0))
}

test "a bow tie and a spike aren't simple" {
  expect not polygon([(0.0, 0.0), (9.0, 9.0), (9.0, 0.0), (0.0, 5.0)]).is_simple()
  expect not polygon([(0.0, 0.0), (9.0, 0.0), (5.0, 0.0), (5.0, 5.0)]).is_simple()
}
