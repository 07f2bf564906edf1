// Says whether a leg keeps out of the forbidden areas, in whole centimeters, which is what's
// printed.
//
// Nothing here rounds, and no formula is shared with the planner. The claims are about all the
// points of a leg, including those that lie between whole centimeters.
part exact_proofs

pub data Spot { x: Int, y: Int }

// What's inside the corners is forbidden, and so is all that's within `keep_off` of their edges.
pub data Area { corners: List<Spot>, keep_off: Size }

fn Area.corner_after(self, index: Size) -> Spot {
  @corners[if index + 1 == @corners.size { 0 } else { index + 1 }]
}

// The point (x / scale, y / scale), where the scale is positive.
pub spec data Place { x: Int, y: Int, scale: Int }

// A fraction of the way from one spot to another.
pub spec data Share { done: Int, left: Int }

pub spec fn Share.is_proper(self) -> Bool { @done >= 0 and @left >= 0 and @done + @left > 0 }

pub spec fn Share.between(self, from: Spot, to: Spot) -> Place {
  Place { x: from.x * @left + to.x * @done, y: from.y * @left + to.y * @done, scale: @done + @left }
}

spec fn squared(x: Int, y: Int) -> Int { x * x + y * y }

// This is Pythagoras, multiplied through by both scales.
spec fn Place.is_farther(self, other: Place, distance: Int) -> Bool {
  squared(@x * other.scale - other.x * @scale, @y * other.scale - other.y * @scale)
    > squared(distance * @scale * other.scale, 0)
}

spec fn Place.keeps_off(self, from: Spot, to: Spot, distance: Int) -> Bool {
  every share: Share {
    if share.is_proper() { @is_farther(share.between(from, to), distance) }
  }
}

spec fn Area.edge_end(self, index: Int) -> Spot {
  @corners.get(index + 1) else (@corners.get(0) else Spot { x: 0, y: 0 })
}

// The way from a place to a spot, multiplied by the place's scale.
spec data Arrow { x: Int, y: Int }

spec fn Place.arrow_to(self, spot: Spot) -> Arrow {
  Arrow { x: spot.x * @scale - @x, y: spot.y * @scale - @y }
}

spec fn Arrow.cross(self, other: Arrow) -> Int { @x * other.y - @y * other.x }

// Whether the line between the arrows' tips passes due east of their tail.
spec fn passes_east(first: Arrow, second: Arrow) -> Bool {
  (first.y <= 0 < second.y and first.cross(second) > 0)
    or (second.y <= 0 < first.y and second.cross(first) > 0)
}

// Whether a ray going east from the place crosses an odd number of the area's first edges.
spec fn Place.crosses_oddly(self, area: Area, edges: Int) -> Bool {
  corner = area.corners.get(edges - 1) else return false
  @crosses_oddly(area, edges - 1)
    != passes_east(@arrow_to(corner), @arrow_to(area.edge_end(edges - 1)))
}

spec fn Place.is_inside(self, area: Area) -> Bool { @crosses_oddly(area, area.corners.size) }

// The place is outside the corners, and farther than `keep_off` from every point of every edge.
spec fn Place.is_out_of(self, area: Area) -> Bool {
  not @is_inside(area) and every index, corner in area.corners {
    @keeps_off(corner, area.edge_end(index), area.keep_off)
  }
}

pub spec fn Place.is_clear_of(self, areas: [Area]) -> Bool {
  every area in areas { @is_out_of(area) }
}

fn Spot.minus(self, other: Spot) -> Spot { Spot { x: @x - other.x, y: @y - other.y } }

fn Spot.dot(self, other: Spot) -> i128 { i128(@x) * other.x + i128(@y) * other.y }

fn Spot.cross(self, other: Spot) -> i128 { i128(@x) * other.y - i128(@y) * other.x }

fn Spot.perpendicular(self) -> Spot { Spot { x: -@y, y: @x } }

// No gap has to be wider than this, and a much wider one couldn't be squared.
const wide_enough = 1_000_000_000_000_000_000

// Whether all the spots are more than `distance` past both ends of an edge, in this direction.
fn is_past(spots: [Spot], from: Spot, to: Spot, distance: Size, direction: Spot) -> Bool {
  claim if result { is_separated(spots, from, to, distance) }

  edge = max(direction.dot(from), direction.dot(to))
  var gap: i128 = wide_enough
  for index, spot in spots {
    invariant every done in spots[..index] {
      direction.x * done.x + direction.y * done.y >= edge + gap
    }

    gap = min(gap, direction.dot(spot) - edge)
    if gap <= 0 { return false }
  }

  if gap * gap <= i128(distance) * distance * direction.dot(direction) { return false }
  proof gap_separates(
    spots,
    from,
    to,
    distance,
    HalfPlane { x: direction.x, y: direction.y, level: edge + gap },
    gap,
  )
  true
}

// Looks for a direction in which the spots are far enough past the edge. If their hull is a line or
// an upright box, and there is such a direction, it's one of these or its opposite.
fn is_apart(spots: [Spot], from: Spot, to: Spot, distance: Size) -> Bool {
  claim if result { is_separated(spots, from, to, distance) }

  axes = [
    Spot { x: 1, y: 0 },
    Spot { x: 0, y: 1 },
    to.minus(from).perpendicular(),
    spots[1].minus(spots[0]).perpendicular(),
  ]

  for axis in axes {
    if is_past(spots, from, to, distance, axis) { return true }
    if is_past(spots, from, to, distance, Spot { x: -axis.x, y: -axis.y }) { return true }
  }

  for spot in spots {
    if is_past(spots, from, to, distance, spot.minus(from)) { return true }
    if is_past(spots, from, to, distance, spot.minus(to)) { return true }
  }

  false
}

fn Spot.has_to_its_east(self, from: Spot, to: Spot) -> Bool {
  claim result == passes_east(place_of(self).arrow_to(from), place_of(self).arrow_to(to))

  (first, second) = (from.minus(self), to.minus(self))
  (first.y <= 0 < second.y and first.cross(second) > 0)
    or (second.y <= 0 < first.y and second.cross(first) > 0)
}

// If no edge comes near the hull, and one of its spots is outside, then all of it is.
fn Area.is_clear_of(self, spots: [Spot]) -> Bool {
  claim if result {
    every place: Place {
      if place.is_among(spots) { place.is_out_of(self) }
    }
  }

  anchor = spots[0]
  var is_inside = false
  for index, corner in @corners {
    invariant is_inside == place_of(anchor).crosses_oddly(self, index)
    invariant every done in 0..index {
      is_separated(spots, @corners[done], @edge_end(done), @keep_off)
    }

    next = @corner_after(index)
    if not is_apart(spots, corner, next, @keep_off) { return false }
    if anchor.has_to_its_east(corner, next) { is_inside = not is_inside }
  }

  if is_inside { return false }
  proof hull_is_outside(self, spots)
  true
}

fn is_hull_clear(areas: [Area], spots: [Spot]) -> Bool {
  claim if result {
    every place: Place {
      if place.is_among(spots) { place.is_clear_of(areas) }
    }
  }

  areas.all(area => area.is_clear_of(spots))
}

pub spec fn line_stays_out(areas: [Area], from: Spot, to: Spot) -> Bool {
  every share: Share {
    if share.is_proper() { share.between(from, to).is_clear_of(areas) }
  }
}

pub fn is_line_clear(areas: [Area], from: Spot, to: Spot) -> Bool {
  claim if result { line_stays_out(areas, from, to) }

  ends = [from, to]
  prove every share: Share {
    if share.is_proper() { share.between(from, to).is_among(ends) }
  } by {
    line_is_among_ends(ends, share)
  }

  is_hull_clear(areas, ends)
}
