import ./geometry { direction_of }
import ./samples { Degrees }

type Coordinate = Int where -30 <= it <= 30

fn course(bearing: Int) -> Point { direction_of(F64(bearing)) }

test "a right turn from north to east is a quarter circle, and a left one three quarters" {
  pose = Pose { at: point(0.0, 0.0), course: course(0) }
  right = pose.turning_circle(:right, 10.0).arc(course(0), course(90))
  expect distance(right.end.at, point(10.0, 10.0)) < 1e-9
  expect right.length.is_near(10.0 * tau / 4.0, 1e-9)

  left = pose.turning_circle(:left, 10.0).arc(course(0), course(90))
  expect distance(left.end.at, point(-10.0, -10.0)) < 1e-9
  expect left.length.is_near(30.0 * tau / 4.0, 1e-9)
  expect distance(left.reversed().pose_after(left.length).at, pose.at) < 1e-9
}

test "an arc's gap to an edge agrees with a walk along the arc" (
  from: Degrees,
  to: Degrees,
  side: Side,
  ends: [Coordinate; 4],
) {
  arc = Circle { center: point(0.0, 0.0), radius: 15.0, side }.arc(course(from), course(to))
  edge = Segment { from: point(F64(ends[0]), F64(ends[1])), to: point(F64(ends[2]), F64(ends[3])) }
  var walked = F64.infinity()
  for step in 0..=1000 {
    walked = min(walked, edge.distance_to(arc.pose_after(arc.length * F64(step) / 1000.0).at))
  }

  expect walked - 0.05 <= arc.gap_to(edge) <= walked + 1e-9
}
