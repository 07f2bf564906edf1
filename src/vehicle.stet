// What the robot can do in a steady current, and the energy that it takes.
//
// The robot holds one speed through the water, at one power, and steers into the current to stay on
// its track. Energy is counted in whole joules, and is always rounded in the battery's favor.
import math { tau }
import ./geometry { Point, distance, point }
import ./legs { Circle, Leg }

pub type WattHours = Decimal(2)
pub type Percent = Decimal(2)
pub type Capacity = WattHours where 0 < it <= 1_000_000_000, "must be 0.01 to 1,000,000,000"
pub type Reserve = Percent where 0 <= it < 100, "must be at least 0 and under 100"

pub data Battery { capacity: Capacity, reserve: Reserve }

// A hundredth of a watt-hour is 36 joules.
pub fn Battery.joules(self) -> Int { @capacity.units * 36 }

// Returns the most that one dive may use.
pub fn Battery.usable_joules(self) -> Int {
  // What's left is at least the reserve, and one more joule would eat into it.
  claim (@joules() - result) * 10_000 >= @joules() * @reserve.units
  claim (@joules() - result - 1) * 10_000 < @joules() * @reserve.units
  claim 0 <= result <= @joules()

  @joules() * (10_000 - @reserve.units) / 10_000
}

// Speeds are in meters a second, and the power is in watts.
pub data Vehicle { speed: F64, power: F64, still_water_radius: F64, current: Point }

// Returns the radius of the tightest circle over the ground that the robot can hold all the way
// around. It has to turn fastest when the current is behind it.
pub fn Vehicle.turn_radius(self) -> F64 {
  @still_water_radius * (1.0 + @current.length() / @speed).powi(2)
}

// `push` is the part of the current that runs along the course. More push is always faster.
fn Vehicle.ground_speed(self, push: F64) -> F64 {
  push + (@speed * @speed - @current.length_squared() + push * push).sqrt()
}

// An arc is charged in slices of at most this angle, each at its slowest speed.
const slice_angle = tau / 120.0

fn Vehicle.arc_seconds(self, arc: Leg, circle: Circle) -> F64 {
  sweep = arc.length / circle.radius
  slices = (sweep / slice_angle).to_int() else panic("an arc is at most one turn")
  count = F64(slices + 1)
  angle = circle.side.sign * sweep / count
  rotation = point(angle.cos(), angle.sin())
  var total = 0.0, course = arc.start.course
  for _ in 0..=slices {
    next = course.rotate(rotation)
    push = min(@current.dot(course), @current.dot(next))
    heads_upstream = push < 0.0 and @current.cross(course) * @current.cross(next) <= 0.0
    total += arc.length / count
      / @ground_speed(if heads_upstream { -@current.length() } else { push })
    course = next
  }

  total
}

// This is exact for a straight leg, and a little too high for an arc.
pub fn Vehicle.seconds(self, leg: Leg) -> F64 {
  if leg.circle is some(circle) { return @arc_seconds(leg, circle) }
  leg.length / @ground_speed(@current.dot(leg.start.course))
}

pub fn Vehicle.joules(self, leg: Leg) -> Int {
  (@seconds(leg) * @power).ceil().to_int() else panic("the survey's ranges bound a leg's energy")
}

// No track between two points takes less than this, since a straight line is the quickest.
pub fn Vehicle.least_joules(self, from: Point, to: Point) -> Int {
  course = (to - from).normalize() else return 0
  seconds = distance(from, to) / @ground_speed(@current.dot(course))
  (seconds * @power).floor().to_int() else panic("the survey's ranges bound a leg's energy")
}
