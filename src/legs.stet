// The straight lines and arcs that a track over the ground is made of.
import math { tau }
import ./geometry { Point, Segment, distance, point }

// Where the robot is, and the unit vector that it's traveling along.
pub data Pose { at: Point, course: Point }

pub fn Pose.reversed(self) -> Pose { Pose { at: @at, course: -@course } }

pub table Side | sign: F64 {
  left         | 1.0
  right        | -1.0
}

pub fn Side.opposite(self) -> Side {
  if self is :left { :right } else { :left }
}

// A circle that's traveled with its center on the given side of the robot.
pub data Circle { center: Point, radius: F64, side: Side }

pub fn Pose.turning_circle(self, side: Side, radius: F64) -> Circle {
  Circle { center: @at + @course.perpendicular() * (side.sign * radius), radius, side }
}

// Returns the place on the circle where the robot has this course.
pub fn Circle.pose_with(self, course: Point) -> Pose {
  Pose { at: @center - course.perpendicular() * (@side.sign * @radius), course }
}

// A leg with no circle is straight.
pub data Leg { start: Pose, end: Pose, length: F64, circle: Circle? = none }

// A leg that's shorter than this, in meters, is only a rounding error.
pub const negligible = 1e-5

pub fn straight(start: Pose, length: F64) -> Leg {
  Leg { start, end: Pose { ..start, at: start.at + start.course * length }, length }
}

// Returns the arc that turns the robot from one course to another.
pub fn Circle.arc(self, from: Point, to: Point) -> Leg {
  sweep = (@side.sign * from.cross(to)).atan2(from.dot(to)).floor_mod(tau)

  // Rounding mustn't make a full circle out of no turn at all.
  length = if (tau - sweep) * @radius < negligible { 0.0 } else { sweep * @radius }
  Leg { start: @pose_with(from), end: @pose_with(to), length, circle: self }
}

// Returns the leg that goes once around the circle, from and to this course.
pub fn Circle.full_turn(self, course: Point) -> Leg {
  Leg { start: @pose_with(course), end: @pose_with(course), length: tau * @radius, circle: self }
}

pub fn Leg.reversed(self) -> Leg {
  Leg {
    start: @end.reversed(),
    end: @start.reversed(),
    length: @length,
    circle: @circle.map(circle => Circle { ..circle, side: circle.side.opposite() }),
  }
}

// Returns the robot's pose after it has traveled this far along the leg.
pub fn Leg.pose_after(self, traveled: F64) -> Pose {
  circle = @circle else return straight(@start, traveled).end
  angle = circle.side.sign * traveled / circle.radius
  circle.pose_with(@start.course.rotate(point(angle.cos(), angle.sin())))
}

// Whether the ray from the arc's center through the target meets the arc.
fn Leg.faces(self, circle: Circle, target: Point) -> Bool {
  ray = target - circle.center
  is_after_start = ray.dot(@start.course) >= 0.0
  is_before_end = ray.dot(@end.course) <= 0.0
  if @length > circle.radius * tau / 2.0 { return is_after_start or is_before_end }

  // In a tiny arc, rounding could let the first two tests accept the opposite ray.
  is_tiny = @length < circle.radius * 1e-3
  is_after_start and is_before_end and not (is_tiny and ray.dot(@start.at - circle.center) < 0.0)
}

pub fn Leg.distance_to(self, target: Point) -> F64 {
  circle = @circle else return Segment { from: @start.at, to: @end.at }.distance_to(target)
  if @faces(circle, target) {
    return (distance(circle.center, target) - circle.radius).abs()
  }

  min(distance(@start.at, target), distance(@end.at, target))
}

// Returns the least distance between the leg and an edge, which is 0 if they cross. The audit asks
// this of every leg and every edge, and a call for each would add 4% to a large plan's time.
pub inline fn Leg.gap_to(self, edge: Segment) -> F64 {
  circle = @circle else return edge.gap_to(Segment { from: @start.at, to: @end.at })
  var gap = min(
    min(@distance_to(edge.from), @distance_to(edge.to)),
    min(edge.distance_to(@start.at), edge.distance_to(@end.at)),
  )

  // Away from their ends, the two are closest where the arc is parallel to the edge's line, or
  // where it crosses that line.
  along = (edge.to - edge.from).normalize() else return gap
  across = along.perpendicular()
  offset = (edge.from - circle.center).dot(across)
  for sign in [1.0, -1.0] {
    parallel = circle.center + across * (sign * circle.radius)
    if @faces(circle, parallel) { gap = min(gap, edge.distance_to(parallel)) }
    if offset.abs() <= circle.radius {
      half_chord = (circle.radius * circle.radius - offset * offset).sqrt()
      crossing = circle.center + across * offset + along * (sign * half_chord)
      if @faces(circle, crossing) { gap = min(gap, edge.distance_to(crossing)) }
    }
  }

  gap
}
