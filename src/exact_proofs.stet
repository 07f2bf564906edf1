// The lemmas behind the claims of exact.stet.
part of exact

proof fn line_is_among_ends(ends: [Spot], share: Share) {
  require ends.size == 2, share.is_proper()
  claim share.between(ends[0], ends[1]).is_among(ends)

  prove every half: HalfPlane {
    if half.has_all(ends) { half.has(share.between(ends[0], ends[1])) }
  } by {
    line_is_in_half(half, ends[0], ends[1], share)
  }
}

proof fn line_is_in_half(half: HalfPlane, from: Spot, to: Spot, share: Share) {
  require share.is_proper()
  require half.x * from.x + half.y * from.y >= half.level,
    half.x * to.x + half.y * to.y >= half.level
  claim half.has(share.between(from, to))

  mul_monotonic(half.level, half.x * from.x + half.y * from.y, share.left)
  mul_monotonic(half.level, half.x * to.x + half.y * to.y, share.done)
}

proof fn square_is_not_negative(n: Int) { claim n * n >= 0 }

// A step that goes `gap` along a direction is at least that long, given the direction's own length.
proof fn step_is_long(x: Int, y: Int, step_x: Int, step_y: Int, gap: Int, distance: Int) {
  require gap > 0, x * step_x + y * step_y >= gap, gap * gap > distance * distance * squared(x, y)
  claim squared(step_x, step_y) > distance * distance

  along = x * step_x + y * step_y
  across = x * step_y - y * step_x
  prove along * along + across * across == squared(x, y) * squared(step_x, step_y)
  product_grows(gap, gap, along, along)
  square_is_not_negative(across)
  square_is_not_negative(x)
  square_is_not_negative(y)
  if squared(step_x, step_y) <= distance * distance {
    mul_monotonic(squared(step_x, step_y), distance * distance, squared(x, y))
  }
}

proof fn is_far_across_gap(place: Place, other: Place, half: HalfPlane, gap: Int, distance: Int) {
  require place.scale > 0, other.scale > 0, half.has(place)
  require HalfPlane { x: -half.x, y: -half.y, level: gap - half.level }.has(other)
  require gap > 0, gap * gap > distance * distance * squared(half.x, half.y)
  claim place.is_farther(other, distance)

  scale = place.scale * other.scale
  step_x = place.x * other.scale - other.x * place.scale
  step_y = place.y * other.scale - other.y * place.scale
  mul_monotonic(half.level * place.scale, half.x * place.x + half.y * place.y, other.scale)
  mul_monotonic(half.x * other.x + half.y * other.y, (half.level - gap) * other.scale, place.scale)
  prove half.x * step_x + half.y * step_y >= gap * scale
  prove scale > 0 and scale * scale > 0
  prove gap * gap * (scale * scale)
    > distance * distance * squared(half.x, half.y) * (scale * scale)
  step_is_long(half.x, half.y, step_x, step_y, gap * scale, distance * scale)
}

proof fn all_keep_off(
  spots: [Spot],
  from: Spot,
  to: Spot,
  distance: Int,
  half: HalfPlane,
  gap: Int,
) {
  require half.has_all(spots)
  require half.x * from.x + half.y * from.y <= half.level - gap
  require half.x * to.x + half.y * to.y <= half.level - gap
  require gap > 0, gap * gap > distance * distance * squared(half.x, half.y)
  claim every place: Place {
    if place.is_among(spots) { place.keeps_off(from, to, distance) }
  }

  prove every place: Place {
    if place.is_among(spots) { place.keeps_off(from, to, distance) }
  } by {
    prove every share: Share {
      if share.is_proper() { place.is_farther(share.between(from, to), distance) }
    } by {
      line_is_in_half(
        HalfPlane { x: -half.x, y: -half.y, level: gap - half.level },
        from,
        to,
        share,
      )
      is_far_across_gap(place, share.between(from, to), half, gap, distance)
    }
  }
}
