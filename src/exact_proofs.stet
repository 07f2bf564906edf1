// The lemmas behind the claims of exact.stet.
part of exact

spec fn place_of(spot: Spot) -> Place { Place { x: spot.x, y: spot.y, scale: 1 } }

// The place is in each half of the plane that all the spots are in. So it's in their convex hull.
spec fn Place.is_among(self, spots: [Spot]) -> Bool {
  @scale > 0 and every half: HalfPlane {
    if half.has_all(spots) { half.has(self) }
  }
}

// The points that are at least `level` along the direction (x, y).
spec data HalfPlane { x: Int, y: Int, level: Int }

spec fn HalfPlane.has(self, place: Place) -> Bool {
  @x * place.x + @y * place.y >= @level * place.scale
}

spec fn HalfPlane.has_all(self, spots: [Spot]) -> Bool {
  every spot in spots { @x * spot.x + @y * spot.y >= @level }
}

proof fn square_is_not_negative(n: Int) { claim n * n >= 0 }

// A step that goes `gap` along a direction is at least that long, given the direction's own length.
proof fn step_is_long(x: Int, y: Int, step_x: Int, step_y: Int, gap: Int, distance: Int) {
  require gap > 0, x * step_x + y * step_y >= gap, gap * gap > distance * distance * squared(x, y)
  claim squared(step_x, step_y) > distance * distance

  along = x * step_x + y * step_y
  across = x * step_y - y * step_x
  prove along * along + across * across == squared(x, y) * squared(step_x, step_y)
  product_grows(gap, gap, along, along)
  square_is_not_negative(across)
}

proof fn is_far_across_gap(place: Place, other: Place, half: HalfPlane, gap: Int, distance: Int) {
  require place.scale > 0, other.scale > 0, half.has(place)
  require HalfPlane { x: -half.x, y: -half.y, level: gap - half.level }.has(other)
  require gap > 0, gap * gap > distance * distance * squared(half.x, half.y)
  claim place.is_farther(other, distance)

  scale = place.scale * other.scale
  step_x = place.x * other.scale - other.x * place.scale
  step_y = place.y * other.scale - other.y * place.scale
  step_is_long(half.x, half.y, step_x, step_y, gap * scale, distance * scale)
}

// A ray east from one place, and a ray from another, differ about an edge just when one of its ends
// lies east of the line between the places, and the other end doesn't.
spec fn Place.agrees_with(self, other: Place, from: Spot, to: Spot) -> Bool {
  (passes_east(@arrow_to(from), @arrow_to(to))
      != passes_east(other.arrow_to(from), other.arrow_to(to)))
    == (@has_beside(other, from) != @has_beside(other, to))
}

spec fn Place.has_beside(self, other: Place, spot: Spot) -> Bool {
  passes_east(@arrow_to(spot), other.arrow_to(spot))
}

// What's known of a hull that lies well to one side of an edge.
spec fn is_separated(spots: [Spot], from: Spot, to: Spot, distance: Int) -> Bool {
  every place: Place {
    if place.is_among(spots) and spots.size > 0 {
      place.keeps_off(from, to, distance) and place.agrees_with(place_of(spots[0]), from, to)
    }
  }
}

// If two arrows both go against a direction, then that alone says which side they pass on.
proof fn passes_east_by_direction(first: Arrow, second: Arrow, x: Int, y: Int) {
  require x * first.x + y * first.y < 0, x * second.x + y * second.y < 0
  claim passes_east(first, second) == (x < 0 and (first.y <= 0) != (second.y <= 0))
}

proof fn arrow_leaves_half(place: Place, spot: Spot, half: HalfPlane) {
  require place.scale > 0, half.has(place), half.x * spot.x + half.y * spot.y < half.level
  claim half.x * place.arrow_to(spot).x + half.y * place.arrow_to(spot).y < 0
}

proof fn same_half_agrees(place: Place, other: Place, from: Spot, to: Spot, half: HalfPlane) {
  require place.scale > 0, other.scale > 0, half.has(place), half.has(other)
  require half.x * from.x + half.y * from.y < half.level, half.x * to.x + half.y * to.y < half.level
  claim place.agrees_with(other, from, to)

  // All four arrows leave the half plane, so any pair of them passes on the same side.
  arrow_leaves_half(place, from, half)
  arrow_leaves_half(place, to, half)
  arrow_leaves_half(other, from, half)
  arrow_leaves_half(other, to, half)
  passes_east_by_direction(place.arrow_to(from), place.arrow_to(to), half.x, half.y)
  passes_east_by_direction(other.arrow_to(from), other.arrow_to(to), half.x, half.y)
  passes_east_by_direction(place.arrow_to(from), other.arrow_to(from), half.x, half.y)
  passes_east_by_direction(place.arrow_to(to), other.arrow_to(to), half.x, half.y)
}

proof fn gap_separates(
  spots: [Spot],
  from: Spot,
  to: Spot,
  distance: Int,
  half: HalfPlane,
  gap: Int,
) {
  require half.has_all(spots)
  require half.x * from.x + half.y * from.y <= half.level - gap
  require half.x * to.x + half.y * to.y <= half.level - gap
  require gap > 0, gap * gap > distance * distance * squared(half.x, half.y)
  claim is_separated(spots, from, to, distance)

  prove every place: Place {
    if place.is_among(spots) and spots.size > 0 {
      place.keeps_off(from, to, distance) and place.agrees_with(place_of(spots[0]), from, to)
    }
  } by {
    prove every share: Share {
      if share.is_proper() { place.is_farther(share.between(from, to), distance) }
    } by {
      is_far_across_gap(place, share.between(from, to), half, gap, distance)
    }

    same_half_agrees(place, place_of(spots[0]), from, to, half)
  }
}

// Each corner ends one edge and starts the next, so the differences cancel along the way.
proof fn differences_cancel(area: Area, place: Place, other: Place, edges: Int) {
  require 0 < edges <= area.corners.size
  require every index, corner in area.corners {
    place.agrees_with(other, corner, area.edge_end(index))
  }

  claim (place.crosses_oddly(area, edges) != other.crosses_oddly(area, edges))
    == (place.has_beside(other, area.corners[0])
      != place.has_beside(other, area.edge_end(edges - 1)))

  if edges > 1 { differences_cancel(area, place, other, edges - 1) }
}

proof fn hull_is_outside(area: Area, spots: [Spot]) {
  require spots.size > 0, not place_of(spots[0]).is_inside(area)
  require every index, corner in area.corners {
    is_separated(spots, corner, area.edge_end(index), area.keep_off)
  }

  claim every place: Place {
    if place.is_among(spots) { place.is_out_of(area) }
  }

  prove every place: Place {
    if place.is_among(spots) { place.is_out_of(area) }
  } by {
    if area.corners.size > 0 {
      differences_cancel(area, place, place_of(spots[0]), area.corners.size)
    }
  }
}

spec fn Tile.has(self, place: Place) -> Bool {
  place.scale > 0
    and @west * place.scale <= place.x <= @east * place.scale
    and @south * place.scale <= place.y <= @north * place.scale
}

spec fn Turn.misses(self, tile: Tile) -> Bool {
  every place: Place {
    if tile.has(place) { not @has(place) }
  }
}

spec fn Tile.is_cornered_by(self, spots: [Spot]) -> Bool {
  spots.size == 4
    and spots[0].x == @west
    and spots[0].y == @south
    and spots[1].x == @east
    and spots[1].y == @south
    and spots[2].x == @east
    and spots[2].y == @north
    and spots[3].x == @west
    and spots[3].y == @north
}

proof fn tile_is_in_half(tile: Tile, corners: [Spot], place: Place, half: HalfPlane) {
  require tile.is_cornered_by(corners), tile.has(place), half.has_all(corners)
  claim half.has(place)

  x = if half.x >= 0 { tile.west } else { tile.east }
  y = if half.y >= 0 { tile.south } else { tile.north }
  mul_monotonic(half.level, half.x * x + half.y * y, place.scale)
}

proof fn tile_is_among_corners(tile: Tile, corners: [Spot]) {
  require tile.is_cornered_by(corners)
  claim every place: Place {
    if tile.has(place) { place.is_among(corners) }
  }

  prove every place: Place {
    if tile.has(place) { place.is_among(corners) }
  } by {
    prove every half: HalfPlane {
      if half.has_all(corners) { half.has(place) }
    } by {
      tile_is_in_half(tile, corners, place, half)
    }
  }
}

spec fn Tile.lies_right_of(self, through: Spot, direction: Arrow) -> Bool {
  every place: Place {
    if @has(place) { direction.cross(through.arrow_to(place)) < 0 }
  }
}

proof fn corners_decide_side(tile: Tile, corners: [Spot], through: Spot, direction: Arrow) {
  require tile.is_cornered_by(corners)
  require every corner in corners { direction.cross(through.arrow_to(place_of(corner))) < 0 }
  claim tile.lies_right_of(through, direction)

  level = direction.y * through.x - direction.x * through.y + 1
  prove every place: Place {
    if tile.has(place) { direction.cross(through.arrow_to(place)) < 0 }
  } by {
    tile_is_in_half(tile, corners, place, HalfPlane { x: direction.y, y: -direction.x, level })
  }
}

// The place is as far from the center as `nearest` is long, and no farther than `farthest` is.
spec fn Place.is_between(self, center: Spot, nearest: Spot, farthest: Spot) -> Bool {
  ray = center.arrow_to(self)
  squared(nearest.x, nearest.y) * (@scale * @scale)
    <= squared(ray.x, ray.y)
    <= squared(farthest.x, farthest.y) * (@scale * @scale)
}

proof fn square_is_between(value: Int, scale: Int, low: Int, high: Int, least: Int, most: Int) {
  require scale > 0, low * scale <= value <= high * scale
  require least == max(max(low, -high), 0), most == max(-low, high)
  claim least * scale * (least * scale) <= value * value <= most * scale * (most * scale)

  size = max(value, -value)
  mul_monotonic(high, most, scale)
  product_grows(size, size, most * scale, most * scale)
}

proof fn tile_is_between(tile: Tile, place: Place, center: Spot, nearest: Spot, farthest: Spot) {
  require tile.has(place)
  require nearest.x == max(max(tile.west - center.x, center.x - tile.east), 0)
  require nearest.y == max(max(tile.south - center.y, center.y - tile.north), 0)
  require farthest.x == max(center.x - tile.west, tile.east - center.x)
  require farthest.y == max(center.y - tile.south, tile.north - center.y)
  claim place.is_between(center, nearest, farthest)

  ray = center.arrow_to(place)
  square_is_between(
    ray.x,
    place.scale,
    tile.west - center.x,
    tile.east - center.x,
    nearest.x,
    farthest.x,
  )
  square_is_between(
    ray.y,
    place.scale,
    tile.south - center.y,
    tile.north - center.y,
    nearest.y,
    farthest.y,
  )
}

spec fn Spot.squared_distance(self, other: Spot) -> Int { squared(other.x - @x, other.y - @y) }

proof fn ring_excludes(turn: Turn, place: Place, nearest: Spot, farthest: Spot) {
  require place.is_between(turn.center, nearest, farthest), place.scale > 0
  require squared(nearest.x, nearest.y)
      > max(turn.center.squared_distance(turn.from), turn.center.squared_distance(turn.to))
    or squared(farthest.x, farthest.y)
      < min(turn.center.squared_distance(turn.from), turn.center.squared_distance(turn.to))
  claim not turn.has(place)
}

proof fn root_is_bounded(value: Int, bound: Int) {
  require bound >= 0, value * value <= bound * bound
  claim -bound <= value <= bound
}

proof fn circle_is_in_square(center: Spot, place: Place, outer: Int, reach: Int) {
  require place.scale > 0, reach >= 0, outer <= reach * reach
  require squared(center.arrow_to(place).x, center.arrow_to(place).y)
    <= outer * (place.scale * place.scale)
  claim -reach * place.scale <= center.arrow_to(place).x <= reach * place.scale
  claim -reach * place.scale <= center.arrow_to(place).y <= reach * place.scale

  ray = center.arrow_to(place)
  root_is_bounded(ray.x, reach * place.scale)
  root_is_bounded(ray.y, reach * place.scale)
}
