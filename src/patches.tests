import ./geometry { direction_of }
import ./samples { rectangle }

fn inside_of(shape: Polygon, holes: [Region] = []) -> Region {
  Region { ..Region.of(shape), holes }
}

fn Region.has(self, at: Point) -> Bool {
  @sides.all(side => (at - side.at).dot(side.inward) > 0.0) and not @holes.any(hole => hole.has(at))
}

fn field() -> Patchwork { Patchwork([rectangle(0.0, 0.0, 10.0, 10.0)]) }

test "regions that overlap count once, and a hole doesn't count" {
  ring = inside_of(rectangle(-5.0, -5.0, 6.0, 6.0), [inside_of(rectangle(1.0, 1.0, 3.0, 3.0))])
  division = field().divide([ring, inside_of(rectangle(5.0, 5.0, 8.0, 8.0))])
  expect area(division.inside).is_near(36.0 - 4.0 + 8.0, 1e-9)
  expect area(division.outside).is_near(60.0, 1e-9)
  expect area(field().within(ring)).is_near(32.0, 1e-9)
}

test "a region that only touches a patch leaves it whole" {
  division = field().divide([inside_of(rectangle(10.0, 2.0, 12.0, 4.0))])
  expect division.inside.is_empty() and division.outside == field().patches()
}

test "a crack of a tenth of a millimeter is kept, and a rounding error isn't" {
  (crack, count) = each((1e-4, 1), (3e-6, 0), (0.0, 0))
  halves = [rectangle(0.0, 0.0, 5.0, 10.0), rectangle(5.0 + crack, 0.0, 10.0, 10.0)]
  expect field().divide(halves.map(half => inside_of(half))).outside.size == count
}

type Mark = Int where 0 <= it <= 10
type Hour = Int where 0 <= it < 12
data Plank { x: Mark, y: Mark, hour: Hour, length: Mark }

// Whole numbers and twelve directions make many corners and sides meet exactly.
fn Plank.shape(self) -> Polygon {
  (at, along) = (point(F64(@x), F64(@y)), direction_of(30.0 * F64(@hour)))
  (ahead, aside) = (along * F64(@length + 1), along.perpendicular() * 2.0)
  Polygon { corners: [at, at + ahead, at + ahead + aside, at + aside] }
}

test "each point is in just one patch, on the right side" (planks: List<(Plank, Plank)>) {
  regions = planks.map(((plank, hole)) => inside_of(plank.shape(), [inside_of(hole.shape())]))
  tiles = List.filled_by(100, tile => {
    rectangle(F64(tile % 10), F64(tile / 10), F64(tile % 10 + 1), F64(tile / 10 + 1))
  })

  division = Patchwork(tiles).divide(regions)
  expect (area(division.inside) + area(division.outside)).is_near(100.0, 1e-3)
  for tile in tiles {
    at = tile.corners[0] + point(0.3137, 0.7719)
    expected = if regions.any(region => region.has(at)) { (1, 0) } else { (0, 1) }
    found = [division.inside, division.outside].map(side => side.count(each => each.contains(at)))
    expect (found[0], found[1]) == expected
  }
}
