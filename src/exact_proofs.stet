// The lemmas behind the claims of exact.stet.
part of exact

spec fn place_of(spot: Spot) -> Place { Place { x: spot.x, y: spot.y, scale: 1 } }

// The place is in each half of the plane that all the spots are in. So it's in their convex hull.
spec fn Place.is_among(self, spots: [Spot]) -> Bool {
  @scale > 0 and every half: HalfPlane {
    if half.has_all(spots) { half.has(self) }
  }
}

// The points that are at least `level` along the direction (x, y).
spec data HalfPlane { x: Int, y: Int, level: Int }

spec fn HalfPlane.has(self, place: Place) -> Bool {
  @x * place.x + @y * place.y >= @level * place.scale
}

spec fn HalfPlane.has_all(self, spots: [Spot]) -> Bool {
  every spot in spots { @x * spot.x + @y * spot.y >= @level }
}

proof fn line_is_among_ends(ends: [Spot], share: Share) {
  require ends.size == 2, share.is_proper()
  claim share.between(ends[0], ends[1]).is_among(ends)

  prove every half: HalfPlane {
    if half.has_all(ends) { half.has(share.between(ends[0], ends[1])) }
  } by {
    line_is_in_half(half, ends[0], ends[1], share)
  }
}

proof fn line_is_in_half(half: HalfPlane, from: Spot, to: Spot, share: Share) {
  require share.is_proper()
  require half.x * from.x + half.y * from.y >= half.level,
    half.x * to.x + half.y * to.y >= half.level
  claim half.has(share.between(from, to))

  mul_monotonic(half.level, half.x * from.x + half.y * from.y, share.left)
  mul_monotonic(half.level, half.x * to.x + half.y * to.y, share.done)
}

proof fn square_is_not_negative(n: Int) { claim n * n >= 0 }

// A step that goes `gap` along a direction is at least that long, given the direction's own length.
proof fn step_is_long(x: Int, y: Int, step_x: Int, step_y: Int, gap: Int, distance: Int) {
  require gap > 0, x * step_x + y * step_y >= gap, gap * gap > distance * distance * squared(x, y)
  claim squared(step_x, step_y) > distance * distance

  along = x * step_x + y * step_y
  across = x * step_y - y * step_x
  prove along * along + across * across == squared(x, y) * squared(step_x, step_y)
  product_grows(gap, gap, along, along)
  square_is_not_negative(across)
  square_is_not_negative(x)
  square_is_not_negative(y)
  if squared(step_x, step_y) <= distance * distance {
    mul_monotonic(squared(step_x, step_y), distance * distance, squared(x, y))
  }
}

proof fn is_far_across_gap(place: Place, other: Place, half: HalfPlane, gap: Int, distance: Int) {
  require place.scale > 0, other.scale > 0, half.has(place)
  require HalfPlane { x: -half.x, y: -half.y, level: gap - half.level }.has(other)
  require gap > 0, gap * gap > distance * distance * squared(half.x, half.y)
  claim place.is_farther(other, distance)

  scale = place.scale * other.scale
  step_x = place.x * other.scale - other.x * place.scale
  step_y = place.y * other.scale - other.y * place.scale
  mul_monotonic(half.level * place.scale, half.x * place.x + half.y * place.y, other.scale)
  mul_monotonic(half.x * other.x + half.y * other.y, (half.level - gap) * other.scale, place.scale)
  prove half.x * step_x + half.y * step_y >= gap * scale
  prove scale > 0 and scale * scale > 0
  prove gap * gap * (scale * scale)
    > distance * distance * squared(half.x, half.y) * (scale * scale)
  step_is_long(half.x, half.y, step_x, step_y, gap * scale, distance * scale)
}

// A ray east from one place, and a ray from another, differ about an edge just when one of its ends
// lies east of the line between the places, and the other end doesn't.
spec fn Place.agrees_with(self, other: Place, from: Spot, to: Spot) -> Bool {
  (passes_east(@arrow_to(from), @arrow_to(to))
      != passes_east(other.arrow_to(from), other.arrow_to(to)))
    == (@has_beside(other, from) != @has_beside(other, to))
}

spec fn Place.has_beside(self, other: Place, spot: Spot) -> Bool {
  passes_east(@arrow_to(spot), other.arrow_to(spot))
}

// What's known of a hull that lies well to one side of an edge.
spec fn is_separated(spots: [Spot], from: Spot, to: Spot, distance: Int) -> Bool {
  every place: Place {
    if place.is_among(spots) and spots.size > 0 {
      place.keeps_off(from, to, distance) and place.agrees_with(place_of(spots[0]), from, to)
    }
  }
}

// If two arrows both go against a direction, then that alone says which side they pass on.
proof fn side_follows_direction(first: Arrow, second: Arrow, x: Int, y: Int) {
  require x * first.x + y * first.y < 0, x * second.x + y * second.y < 0, first.y <= 0 < second.y
  claim (first.cross(second) > 0) == (x < 0)

  (back, other_back) = (-(x * first.x + y * first.y), -(x * second.x + y * second.y))
  mul_monotonic(1, back, second.y)
  mul_nonnegative(other_back, -first.y)
  prove -x * first.cross(second) == back * second.y + other_back * -first.y
  prove -x * first.cross(second) > 0
}

proof fn passes_east_by_direction(first: Arrow, second: Arrow, x: Int, y: Int) {
  require x * first.x + y * first.y < 0, x * second.x + y * second.y < 0
  claim passes_east(first, second) == (x < 0 and (first.y <= 0) != (second.y <= 0))

  if first.y <= 0 < second.y { side_follows_direction(first, second, x, y) }
  if second.y <= 0 < first.y { side_follows_direction(second, first, x, y) }
}

proof fn arrow_leaves_half(place: Place, spot: Spot, half: HalfPlane) {
  require place.scale > 0, half.has(place), half.x * spot.x + half.y * spot.y < half.level
  claim half.x * place.arrow_to(spot).x + half.y * place.arrow_to(spot).y < 0

  mul_monotonic(half.x * spot.x + half.y * spot.y + 1, half.level, place.scale)
}

proof fn same_half_agrees(place: Place, other: Place, from: Spot, to: Spot, half: HalfPlane) {
  require place.scale > 0, other.scale > 0, half.has(place), half.has(other)
  require half.x * from.x + half.y * from.y < half.level, half.x * to.x + half.y * to.y < half.level
  claim place.agrees_with(other, from, to)

  arrow_leaves_half(place, from, half)
  arrow_leaves_half(place, to, half)
  arrow_leaves_half(other, from, half)
  arrow_leaves_half(other, to, half)
  passes_east_by_direction(place.arrow_to(from), place.arrow_to(to), half.x, half.y)
  passes_east_by_direction(other.arrow_to(from), other.arrow_to(to), half.x, half.y)
  passes_east_by_direction(place.arrow_to(from), other.arrow_to(from), half.x, half.y)
  passes_east_by_direction(place.arrow_to(to), other.arrow_to(to), half.x, half.y)
}

proof fn gap_separates(
  spots: [Spot],
  from: Spot,
  to: Spot,
  distance: Int,
  half: HalfPlane,
  gap: Int,
) {
  require half.has_all(spots)
  require half.x * from.x + half.y * from.y <= half.level - gap
  require half.x * to.x + half.y * to.y <= half.level - gap
  require gap > 0, gap * gap > distance * distance * squared(half.x, half.y)
  claim is_separated(spots, from, to, distance)

  prove every place: Place {
    if place.is_among(spots) and spots.size > 0 {
      place.keeps_off(from, to, distance) and place.agrees_with(place_of(spots[0]), from, to)
    }
  } by {
    prove every share: Share {
      if share.is_proper() { place.is_farther(share.between(from, to), distance) }
    } by {
      line_is_in_half(
        HalfPlane { x: -half.x, y: -half.y, level: gap - half.level },
        from,
        to,
        share,
      )
      is_far_across_gap(place, share.between(from, to), half, gap, distance)
    }

    same_half_agrees(place, place_of(spots[0]), from, to, half)
  }
}

// Each corner ends one edge and starts the next, so the differences cancel along the way.
proof fn differences_cancel(area: Area, place: Place, other: Place, edges: Int) {
  require 0 < edges <= area.corners.size
  require every index, corner in area.corners {
    place.agrees_with(other, corner, area.edge_end(index))
  }

  claim (place.crosses_oddly(area, edges) != other.crosses_oddly(area, edges))
    == (place.has_beside(other, area.corners[0])
      != place.has_beside(other, area.edge_end(edges - 1)))

  if edges > 1 { differences_cancel(area, place, other, edges - 1) }
}

proof fn hull_is_outside(area: Area, spots: [Spot]) {
  require spots.size > 0, not place_of(spots[0]).is_inside(area)
  require every index, corner in area.corners {
    is_separated(spots, corner, area.edge_end(index), area.keep_off)
  }

  claim every place: Place {
    if place.is_among(spots) { place.is_out_of(area) }
  }

  prove every place: Place {
    if place.is_among(spots) { place.is_out_of(area) }
  } by {
    if area.corners.size > 0 {
      differences_cancel(area, place, place_of(spots[0]), area.corners.size)
    }
  }
}
