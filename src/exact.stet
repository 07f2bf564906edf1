// Says whether a leg keeps out of the forbidden areas, in whole centimeters, which is what's
// printed.
//
// Nothing here rounds, and no formula is shared with the planner. The claims are about all the
// points of a leg, including those that lie between whole centimeters.
part exact_proofs

pub data Spot { x: Int, y: Int }

// What's inside the corners is forbidden, and so is all that's within `keep_off` of their edges.
pub data Area { corners: List<Spot>, keep_off: Size }

fn Area.corner_after(self, index: Size) -> Spot {
  @corners[if index + 1 == @corners.size { 0 } else { index + 1 }]
}

// The point (x / scale, y / scale), where the scale is positive.
pub spec data Place { x: Int, y: Int, scale: Int }

// A fraction of the way from one spot to another.
pub spec data Share { done: Int, left: Int }

pub spec fn Share.is_proper(self) -> Bool { @done >= 0 and @left >= 0 and @done + @left > 0 }

pub spec fn Share.between(self, from: Spot, to: Spot) -> Place {
  Place { x: from.x * @left + to.x * @done, y: from.y * @left + to.y * @done, scale: @done + @left }
}

spec fn squared(x: Int, y: Int) -> Int { x * x + y * y }

// This is Pythagoras, multiplied through by both scales.
spec fn Place.is_farther(self, other: Place, distance: Int) -> Bool {
  squared(@x * other.scale - other.x * @scale, @y * other.scale - other.y * @scale)
    > squared(distance * @scale * other.scale, 0)
}

spec fn Place.keeps_off(self, from: Spot, to: Spot, distance: Int) -> Bool {
  every share: Share {
    if share.is_proper() { @is_farther(share.between(from, to), distance) }
  }
}

spec fn Area.edge_end(self, index: Int) -> Spot {
  @corners.get(index + 1) else (@corners.get(0) else Spot { x: 0, y: 0 })
}

// The way from a place to a spot, multiplied by the place's scale.
spec data Arrow { x: Int, y: Int }

spec fn Place.arrow_to(self, spot: Spot) -> Arrow {
  Arrow { x: spot.x * @scale - @x, y: spot.y * @scale - @y }
}

spec fn Arrow.cross(self, other: Arrow) -> Int { @x * other.y - @y * other.x }

// Whether the line between the arrows' tips passes due east of their tail.
spec fn passes_east(first: Arrow, second: Arrow) -> Bool {
  (first.y <= 0 < second.y and first.cross(second) > 0)
    or (second.y <= 0 < first.y and second.cross(first) > 0)
}

// Whether a ray going east from the place crosses an odd number of the area's first edges.
spec fn Place.crosses_oddly(self, area: Area, edges: Int) -> Bool {
  corner = area.corners.get(edges - 1) else return false
  @crosses_oddly(area, edges - 1)
    != passes_east(@arrow_to(corner), @arrow_to(area.edge_end(edges - 1)))
}

spec fn Place.is_inside(self, area: Area) -> Bool { @crosses_oddly(area, area.corners.size) }

// The place is outside the corners, and farther than `keep_off` from every point of every edge.
spec fn Place.is_out_of(self, area: Area) -> Bool {
  not @is_inside(area) and every index, corner in area.corners {
    @keeps_off(corner, area.edge_end(index), area.keep_off)
  }
}

pub spec fn Place.is_clear_of(self, areas: [Area]) -> Bool {
  every area in areas { @is_out_of(area) }
}

fn Spot.minus(self, other: Spot) -> Spot { Spot { x: @x - other.x, y: @y - other.y } }

fn Spot.dot(self, other: Spot) -> i128 { i128(@x) * other.x + i128(@y) * other.y }

fn Spot.cross(self, other: Spot) -> i128 { i128(@x) * other.y - i128(@y) * other.x }

fn Spot.perpendicular(self) -> Spot { Spot { x: -@y, y: @x } }

// No gap has to be wider than this, and a much wider one couldn't be squared.
const wide_enough = 1_000_000_000_000_000_000

// Whether all the spots are more than `distance` past both ends of an edge, in this direction.
fn is_past(spots: [Spot], from: Spot, to: Spot, distance: Size, direction: Spot) -> Bool {
  claim if result { is_separated(spots, from, to, distance) }

  edge = max(direction.dot(from), direction.dot(to))
  var gap: i128 = wide_enough
  for spot in spots {
    gap = min(gap, direction.dot(spot) - edge)
    if gap <= 0 { return false }
  }

  if gap * gap <= i128(distance) * distance * direction.dot(direction) { return false }
  proof gap_separates(
    spots,
    from,
    to,
    distance,
    HalfPlane { x: direction.x, y: direction.y, level: edge + gap },
    gap,
  )
  true
}

// Looks for a direction in which the spots are far enough past the edge. If their hull is a line or
// an upright box, and there is such a direction, it's one of these or its opposite.
fn is_apart(spots: [Spot], from: Spot, to: Spot, distance: Size) -> Bool {
  claim if result { is_separated(spots, from, to, distance) }

  axes = [
    Spot { x: 1, y: 0 },
    Spot { x: 0, y: 1 },
    to.minus(from).perpendicular(),
    spots[1].minus(spots[0]).perpendicular(),
  ]

  for axis in axes {
    if is_past(spots, from, to, distance, axis) { return true }
    if is_past(spots, from, to, distance, Spot { x: -axis.x, y: -axis.y }) { return true }
  }

  for spot in spots {
    if is_past(spots, from, to, distance, spot.minus(from)) { return true }
    if is_past(spots, from, to, distance, spot.minus(to)) { return true }
  }

  false
}

fn Spot.has_to_its_east(self, from: Spot, to: Spot) -> Bool {
  claim result == passes_east(place_of(self).arrow_to(from), place_of(self).arrow_to(to))

  (first, second) = (from.minus(self), to.minus(self))
  (first.y <= 0 < second.y and first.cross(second) > 0)
    or (second.y <= 0 < first.y and second.cross(first) > 0)
}

// If no edge comes near the hull, and one of its spots is outside, then all of it is.
fn Area.is_clear_of(self, spots: [Spot]) -> Bool {
  claim if result {
    every place: Place {
      if place.is_among(spots) { place.is_out_of(self) }
    }
  }

  anchor = spots[0]
  var is_inside = false
  for index, corner in @corners {
    invariant is_inside == place_of(anchor).crosses_oddly(self, index)

    next = @corner_after(index)
    if not is_apart(spots, corner, next, @keep_off) { return false }
    if anchor.has_to_its_east(corner, next) { is_inside = not is_inside }
  }

  if is_inside { return false }
  proof hull_is_outside(self, spots)
  true
}

fn is_hull_clear(areas: [Area], spots: [Spot]) -> Bool {
  claim if result {
    every place: Place {
      if place.is_among(spots) { place.is_clear_of(areas) }
    }
  }

  areas.all(area => area.is_clear_of(spots))
}

pub spec fn line_stays_out(areas: [Area], from: Spot, to: Spot) -> Bool {
  every share: Share {
    if share.is_proper() { share.between(from, to).is_clear_of(areas) }
  }
}

pub fn is_line_clear(areas: [Area], from: Spot, to: Spot) -> Bool {
  claim if result { line_stays_out(areas, from, to) }

  ends = [from, to]
  prove every share: Share {
    if share.is_proper() { share.between(from, to).is_among(ends) }
  }

  is_hull_clear(areas, ends)
}

// A counterclockwise turn. Rounding may have left its ends at different distances from its center.
pub data Turn { center: Spot, from: Spot, to: Spot }

// Rounding could swap the ends of a turn that's nearly a whole circle. So if they're this near each
// other, it's taken for a whole one.
const closed_within = 5

spec fn Spot.arrow_to(self, place: Place) -> Arrow {
  Arrow { x: place.x - @x * place.scale, y: place.y - @y * place.scale }
}

// The place is in the turn's sweep, and as far from the center as one end, or the other, or
// between.
pub spec fn Turn.has(self, place: Place) -> Bool {
  first = Arrow { x: @from.x - @center.x, y: @from.y - @center.y }
  last = Arrow { x: @to.x - @center.x, y: @to.y - @center.y }
  ray = @center.arrow_to(place)
  (one, other) = (squared(first.x, first.y), squared(last.x, last.y))
  zoom = place.scale * place.scale
  (is_after_first, is_before_last) = (first.cross(ray) >= 0, ray.cross(last) >= 0)
  place.scale > 0
    and min(one, other) * zoom <= squared(ray.x, ray.y) <= max(one, other) * zoom
    and if squared(@to.x - @from.x, @to.y - @from.y) <= closed_within * closed_within {
      true
    } else if first.cross(last) > 0 {
      is_after_first and is_before_last
    } else {
      is_after_first or is_before_last
    }
}

data Tile { west: Int, south: Int, east: Int, north: Int }

fn Tile.corners(self) -> [Spot; 4] {
  [
    Spot { x: @west, y: @south },
    Spot { x: @east, y: @south },
    Spot { x: @east, y: @north },
    Spot { x: @west, y: @north },
  ]
}

fn Tile.halves(self) -> (Tile, Tile) {
  claim every place: Place {
    if @has(place) { result.0.has(place) or result.1.has(place) }
  }

  if @east - @west > @north - @south {
    middle = (@west + @east) / 2
    return (Tile { ..self, east: middle }, Tile { ..self, west: middle })
  }

  middle = (@south + @north) / 2
  (Tile { ..self, north: middle }, Tile { ..self, south: middle })
}

// Whether the tile is all nearer to the center than the turn is, or all farther.
fn Turn.is_off_ring(self, tile: Tile) -> Bool {
  claim if result { @misses(tile) }

  (first, last) = (@from.minus(@center), @to.minus(@center))
  (west, east) = (tile.west - @center.x, tile.east - @center.x)
  (south, north) = (tile.south - @center.y, tile.north - @center.y)
  nearest = Spot { x: max(max(west, -east), 0), y: max(max(south, -north), 0) }
  farthest = Spot { x: max(-west, east), y: max(-south, north) }
  prove every place: Place {
    if tile.has(place) { place.is_between(@center, nearest, farthest) }
  } by {
    tile_is_between(tile, place, @center, nearest, farthest)
  }

  is_off = nearest.dot(nearest) > max(first.dot(first), last.dot(last))
    or farthest.dot(farthest) < min(first.dot(first), last.dot(last))
  prove every place: Place {
    if is_off and tile.has(place) { not @has(place) }
  } by {
    ring_excludes(self, place, nearest, farthest)
  }

  is_off
}

// Whether the tile is all to the right of a line, looking along it.
fn Tile.is_right_of(self, through: Spot, direction: Spot) -> Bool {
  claim if result {
    @lies_right_of(through, Arrow { x: direction.x, y: direction.y })
  }

  corners = @corners()
  is_right = corners.all(corner => direction.cross(corner.minus(through)) < 0)
  prove if is_right {
    @lies_right_of(through, Arrow { x: direction.x, y: direction.y })
  } by {
    corners_decide_side(self, corners, through, Arrow { x: direction.x, y: direction.y })
  }

  is_right
}

fn Turn.is_off_sweep(self, tile: Tile) -> Bool {
  claim if result { @misses(tile) }

  chord = @to.minus(@from)
  if chord.dot(chord) <= closed_within * closed_within { return false }
  (first, last) = (@from.minus(@center), @to.minus(@center))
  is_before = tile.is_right_of(@center, first)
  is_after = tile.is_right_of(@center, @center.minus(@to))
  if first.cross(last) > 0 { is_before or is_after } else { is_before and is_after }
}

// Halves the tile until each piece is off the turn or clear, and gives up at a square centimeter.
fn Turn.is_clear_in(self, areas: [Area], tile: Tile) -> Bool {
  claim if result {
    every place: Place {
      if tile.has(place) and @has(place) { place.is_clear_of(areas) }
    }
  }

  if @is_off_ring(tile) or @is_off_sweep(tile) { return true }
  corners = tile.corners()
  proof tile_is_among_corners(tile, corners)
  if is_hull_clear(areas, corners) { return true }
  if max(tile.east - tile.west, tile.north - tile.south) <= 1 { return false }
  (one, other) = tile.halves()
  @is_clear_in(areas, one) and @is_clear_in(areas, other)
}

pub spec fn Turn.stays_out(self, areas: [Area]) -> Bool {
  every place: Place {
    if @has(place) { place.is_clear_of(areas) }
  }
}

pub fn Turn.is_clear(self, areas: [Area]) -> Bool {
  claim if result { @stays_out(areas) }

  (first, last) = (@from.minus(@center), @to.minus(@center))
  outer = Int(max(first.dot(first), last.dot(last)))
  reach = outer.isqrt() + 1
  around = Tile {
    west: @center.x - reach,
    south: @center.y - reach,
    east: @center.x + reach,
    north: @center.y + reach,
  }

  prove every place: Place {
    if @has(place) { around.has(place) }
  } by {
    circle_is_in_square(@center, place, outer, reach)
  }

  @is_clear_in(areas, around)
}
