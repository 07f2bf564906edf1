// The ways from one place to another in open water, for a robot with a turning radius.
import math { tau }
import ./geometry { Point, distance, point }
import ./legs { Circle, Leg, Pose, Side, negligible, straight }

// At a site, which is a launch or a recovery point, the robot may have any course.
pub type Place = pose(Pose) | site(Point)

pub fn Place.at(self) -> Point {
  match self {
    :pose(pose) => pose.at
    :site(at) => at
  }
}

// A plain track is a Dubins path: an arc, then a line or an arc, and then an arc. Where a shore
// leaves no room for any of those, there may be room for one with a loop.
pub type Style = plain | looping

pub data Track { legs: List<Leg> }

fn Track.new(legs: [Leg]) -> Track { Track { legs: legs.filter(leg => leg.length >= negligible) } }

pub fn Track.length(self) -> F64 { @legs.sum(leg => leg.length) }

fn Track.reversed(self) -> Track { Track { legs: @legs.reversed().map(leg => leg.reversed()) } }

// Leaves the first circle and meets the last one along their common tangent, if they have one.
fn by_line(first: Circle, from: Point, last: Circle, to: Point) -> Track? {
  apart = last.center - first.center
  offset = last.side.sign * last.radius - first.side.sign * first.radius
  if apart.length() < offset.abs() { return none }
  if apart.length() < negligible { return Track([first.arc(from, to)]) }
  length = ((apart.length() - offset.abs()) * (apart.length() + offset.abs())).sqrt()
  course = apart.rotate(point(length, -offset)) / apart.length_squared()
  Track([first.arc(from, course), straight(first.pose_with(course), length), last.arc(course, to)])
}

// Goes by a third circle that touches both, and lies to the `bulge` side of the line between them.
fn by_arc(first: Circle, from: Point, last: Circle, to: Point, bulge: Side) -> Track? {
  apart = last.center - first.center
  height_squared = 4.0 * first.radius * first.radius - apart.length_squared() / 4.0
  if height_squared < 0.0 or apart.length() < negligible { return none }
  aside = apart.perpendicular() * (bulge.sign * height_squared.sqrt() / apart.length())
  middle = Circle {
    ..first,
    center: first.center + apart / 2.0 + aside,
    side: first.side.opposite(),
  }

  onto = (apart / 2.0 + aside).perpendicular() * (first.side.sign / (2.0 * first.radius))
  off = (aside - apart / 2.0).perpendicular() * (first.side.sign / (2.0 * first.radius))
  Track([first.arc(from, onto), middle.arc(onto, off), last.arc(off, to)])
}

// A loop is tried in this many directions, since there may only be room for it in a few.
const loop_courses = 16

// No line leads from a circle to a point inside it, or to a circle that overlaps it and turns the
// other way. So a loop goes straight partway through its first turn, which moves that circle over
// until it only touches the last. There are no loops between circles that are farther apart.
fn by_loop(first: Circle, from: Point, last: Circle, to: Point) -> List<Track> {
  (apart, touching) = (last.center - first.center, first.radius + last.radius)
  overlap = touching * touching - apart.length() * apart.length()
  if overlap < 0.0 { return [] }
  List.filled_by(loop_courses, step => {
    angle = tau * F64(step) / F64(loop_courses)
    course = from.rotate(point(angle.cos(), angle.sin()))
    ahead = apart.dot(course)
    length = ahead + (ahead * ahead + overlap).sqrt()
    moved = Circle { ..first, center: first.center + course * length }
    off = (apart - course * length).perpendicular() * (first.side.sign / touching)
    Track([
      first.arc(from, course),
      straight(first.pose_with(course), length),
      moved.arc(course, off),
      last.arc(off, to),
    ])
  })
}

fn between_poses(from: Pose, to: Pose, radius: F64, style: Style) -> List<Track> {
  var found = List<Track>()
  for side in Side.all {
    first = from.turning_circle(side, radius)
    match style {
      :plain => for other in Side.all {
        if by_line(first, from.course, to.turning_circle(other, radius), to.course) is some(track) {
          found.push(track)
        }

        if by_arc(first, from.course, to.turning_circle(side, radius), to.course, other)
            is some(track) {
          found.push(track)
        }
      }
      :looping => {
        found.append(
          by_loop(first, from.course, to.turning_circle(side.opposite(), radius), to.course)
        )
      }
    }
  }

  found.sort_by(track => track.length())
  found
}

fn to_site(from: Pose, to: Point, radius: F64, style: Style) -> List<Track> {
  if distance(from.at, to) < negligible { return [Track([])] }
  var found = List<Track>()
  for side in Side.all {
    (first, last) = (from.turning_circle(side, radius), Circle { center: to, radius: 0.0, side })
    match style {
      :plain => if by_line(first, from.course, last, from.course) is some(track) {
        found.push(track)
      }
      :looping => found.append(by_loop(first, from.course, last, from.course))
    }
  }

  found.sort_by(track => track.length())
  found
}

// Returns the tracks of one style, shortest first.
pub fn tracks(from: Place, to: Place, radius: F64, style: Style) -> List<Track> {
  match (from, to) {
    (:pose(start), :pose(end)) => between_poses(start, end, radius, style)
    (:pose(start), :site(end)) => to_site(start, end, radius, style)
    (:site(start), :pose(end)) => {
      to_site(end.reversed(), start, radius, style).map(track => track.reversed())
    }
    (:site(_), :site(_)) => panic("every route starts or ends at a pass")
  }
}
