// What the robot can do in a steady current, and the energy that it takes.
//
// The robot holds one speed through the water, at one power, and steers into the current to stay on
// its track. Energy is counted in whole joules, and is always rounded in the battery's favor.
import math { tau }
import ./geometry { Point, distance, point }
import ./legs { Circle, Leg }

pub type WattHours = Decimal(2)
pub type Percent = Decimal(2)
pub type Capacity = WattHours where 0 < it <= 1_000_000_000, "must be 0.01 to 1,000,000,000"
pub type Reserve = Percent where 0 <= it < 100, "must be at least 0 and under 100"

pub data Battery { capacity: Capacity, reserve: Reserve }

// A hundredth of a watt-hour is 36 joules.
pub fn Battery.joules(self) -> Int {
  claim result * 100 == @capacity.units * 60 * 60

  @capacity.units * 36
}

// Returns the most that one dive may use.
pub fn Battery.usable_joules(self) -> Int {
  // What's left is at least the reserve, and one more joule would eat into it.
  claim (@joules() - result) * 10_000 >= @joules() * @reserve.units
  claim (@joules() - result - 1) * 10_000 < @joules() * @reserve.units
  claim 0 <= result <= @joules()

  @joules() * (10_000 - @reserve.units) / 10_000
}

// Speeds are in meters a second, and the power is in watts.
pub data Vehicle { speed: F64, power: F64, still_water_radius: F64, current: Point }

// Returns the radius of the tightest circle over the ground that the robot can hold all the way
// around. It has to turn fastest when the current is behind it.
pub fn Vehicle.turn_radius(self) -> F64 {
  @still_water_radius * (1.0 + @current.length() / @speed).powi(2)
}

// The ranges that a survey allows, with a little room for rounding.
pub spec fn Vehicle.is_in_range(self) -> Bool {
  0.009 <= @speed <= 100.0
    and 0.1 <= @power <= 1e6
    and @current.x.abs() <= 100.0
    and @current.y.abs() <= 100.0
    and @speed * @speed - @current.length_squared() >= 0.00009
}

spec fn is_unit(course: Point) -> Bool {
  course.x.abs() <= 1.01
    and course.y.abs() <= 1.01
    and (course.length_squared() - 1.0).abs() <= 1e-13
}

// The robot's own speed through the water, added to the current, gives this speed along the course.
spec fn Vehicle.makes(self, ground_speed: F64, course: Point) -> Bool {
  ground_speed > 0.0
    and ((course * ground_speed - @current).length_squared() - @speed * @speed).abs() <= 1e-7
}

// `push` is the part of the current that runs along the course. More push is always faster.
fn Vehicle.ground_speed(self, push: F64) -> F64 {
  claim if @is_in_range() and push.abs() <= 210.0 {
    0.0 < result <= 450.0
      and (
        result * result - 2.0 * result * push + @current.length_squared() - @speed * @speed
      ).abs() <= 1e-9
  }

  push + (@speed * @speed - @current.length_squared() + push * push).sqrt()
}

fn Vehicle.speed_along(self, course: Point) -> F64 {
  claim if @is_in_range() and is_unit(course) { @makes(result, course) }

  over_ground = @ground_speed(@current.dot(course))
  prove if @is_in_range() and is_unit(course) { @makes(over_ground, course) } by {
    law_of_cosines(@speed, @current, course, over_ground)
  }

  over_ground
}

proof fn law_of_cosines(speed: F64, current: Point, course: Point, over_ground: F64) {
  require 0.009 <= speed <= 100.0, current.x.abs() <= 100.0, current.y.abs() <= 100.0
  require course.x.abs() <= 1.01,
    course.y.abs() <= 1.01,
    (course.length_squared() - 1.0).abs() <= 1e-13
  require 0.0 < over_ground <= 450.0
  require (
    over_ground * over_ground
      - 2.0 * over_ground * current.dot(course)
      + current.length_squared()
      - speed * speed
  ).abs() <= 1e-9
  claim ((course * over_ground - current).length_squared() - speed * speed).abs() <= 1e-7
}

// An arc is charged in slices of at most this angle, each at its slowest speed.
const slice_angle = tau / 120.0

fn Vehicle.arc_seconds(self, arc: Leg, circle: Circle) -> F64 {
  sweep = arc.length / circle.radius
  slices = (sweep / slice_angle).to_int() else panic("an arc is at most one turn")
  count = F64(slices + 1)
  angle = circle.side.sign * sweep / count
  rotation = point(angle.cos(), angle.sin())
  var total = 0.0, course = arc.start.course
  for _ in 0..=slices {
    next = course.rotate(rotation)
    push = min(@current.dot(course), @current.dot(next))
    heads_upstream = push < 0.0 and @current.cross(course) * @current.cross(next) <= 0.0
    total += arc.length / count
      / @ground_speed(if heads_upstream { -@current.length() } else { push })
    course = next
  }

  total
}

// This is exact for a straight leg, and a little too high for an arc.
pub fn Vehicle.seconds(self, leg: Leg) -> F64 {
  // A straight leg takes its length over a speed that the robot really makes in the current.
  claim if @is_in_range() and leg.circle is none and is_unit(leg.start.course) {
    over_ground = @speed_along(leg.start.course)
    @makes(over_ground, leg.start.course) and identical(result, leg.length / over_ground)
  }

  if leg.circle is some(circle) { return @arc_seconds(leg, circle) }
  leg.length / @speed_along(leg.start.course)
}

pub fn Vehicle.joules(self, leg: Leg) -> Int {
  // A leg is charged for all of its time.
  claim if 0.0 <= @seconds(leg) * @power <= 1e15 { F64(result) >= @seconds(leg) * @power }

  (@seconds(leg) * @power).ceil().to_int() else panic("the survey's ranges bound a leg's energy")
}

// No track between two points takes less than this, since a straight line is the quickest.
pub fn Vehicle.least_joules(self, from: Point, to: Point) -> Int {
  course = (to - from).normalize() else return 0
  seconds = distance(from, to) / @speed_along(course)
  (seconds * @power).floor().to_int() else panic("the survey's ranges bound a leg's energy")
}
