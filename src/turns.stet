// The ways from one pose to another in open water, for a robot with a turning radius. These are
// Dubins paths: an arc, then a line or an arc, and then an arc. Where a shore leaves no room for
// any of those, there may be room for a loop.
import math { tau }
import ./geometry { Point, distance, point }
import ./legs { Circle, Leg, Pose, Side, negligible, straight }

pub data Track { legs: List<Leg> }

fn Track.new(legs: [Leg]) -> Track { Track { legs: legs.filter(leg => leg.length >= negligible) } }

pub fn Track.length(self) -> F64 { @legs.sum(leg => leg.length) }

fn Track.reversed(self) -> Track { Track { legs: @legs.reversed().map(leg => leg.reversed()) } }

// Leaves the first circle and meets the last one along their common tangent, if they have one.
fn by_line(first: Circle, from: Point, last: Circle, to: Point) -> Track? {
  apart = last.center - first.center
  offset = last.side.sign * last.radius - first.side.sign * first.radius
  if apart.length() < offset.abs() { return none }
  if apart.length() < negligible { return Track([first.arc(from, to)]) }
  length = ((apart.length() - offset.abs()) * (apart.length() + offset.abs())).sqrt()
  course = apart.rotate(point(length, -offset)) / apart.length_squared()
  Track([first.arc(from, course), straight(first.pose_with(course), length), last.arc(course, to)])
}

// Goes by a third circle that touches both, and lies to the `bulge` side of the line between them.
fn by_arc(first: Circle, from: Point, last: Circle, to: Point, bulge: Side) -> Track? {
  apart = last.center - first.center
  height_squared = 4.0 * first.radius * first.radius - apart.length_squared() / 4.0
  if height_squared < 0.0 or apart.length() < negligible { return none }
  aside = apart.perpendicular() * (bulge.sign * height_squared.sqrt() / apart.length())
  middle = Circle {
    ..first,
    center: first.center + apart / 2.0 + aside,
    side: first.side.opposite(),
  }

  onto = (apart / 2.0 + aside).perpendicular() * (first.side.sign / (2.0 * first.radius))
  off = (aside - apart / 2.0).perpendicular() * (first.side.sign / (2.0 * first.radius))
  Track([first.arc(from, onto), middle.arc(onto, off), last.arc(off, to)])
}

// Like the next two, this returns the tracks shortest first.
pub fn between(from: Pose, to: Pose, radius: F64) -> List<Track> {
  var tracks = List<Track>()
  for side in Side.all {
    first = from.turning_circle(side, radius)
    for other in Side.all {
      if by_line(first, from.course, to.turning_circle(other, radius), to.course) is some(track) {
        tracks.push(track)
      }

      if by_arc(first, from.course, to.turning_circle(side, radius), to.course, other)
          is some(track) {
        tracks.push(track)
      }
    }
  }

  tracks.sort_by(track => track.length())
  tracks
}

// The robot may arrive on any course.
pub fn to_point(from: Pose, to: Point, radius: F64) -> List<Track> {
  if distance(from.at, to) < negligible { return [Track([])] }
  var tracks = Side.all.filter_map(side => {
    by_line(
      from.turning_circle(side, radius),
      from.course,
      Circle { center: to, radius: 0.0, side },
      from.course,
    )
  })

  tracks.sort_by(track => track.length())
  tracks
}

// The robot may set off on any course.
pub fn from_point(from: Point, to: Pose, radius: F64) -> List<Track> {
  to_point(to.reversed(), from, radius).map(track => track.reversed())
}

// A loop is tried in this many directions, since there may only be room for it in a few.
const loop_courses = 16

// No line leads from a circle to a point inside it, or to a circle that overlaps it and turns the
// other way. So a loop goes straight partway through its first turn, which moves that circle over
// until it only touches the last.
fn loops(first: Circle, from: Point, last: Circle, to: Point) -> List<Track> {
  (apart, touching) = (last.center - first.center, first.radius + last.radius)
  overlap = touching * touching - apart.length() * apart.length()
  if overlap < 0.0 { return [] }
  List.filled_by(loop_courses, step => {
    angle = tau * F64(step) / F64(loop_courses)
    course = from.rotate(point(angle.cos(), angle.sin()))
    ahead = apart.dot(course)
    length = ahead + (ahead * ahead + overlap).sqrt()
    moved = Circle { ..first, center: first.center + course * length }
    off = (apart - course * length).perpendicular() * (first.side.sign / touching)
    Track([
      first.arc(from, course),
      straight(first.pose_with(course), length),
      moved.arc(course, off),
      last.arc(off, to),
    ])
  })
}

// Like the next two, this returns the loops shortest first, and none if the ends are far apart.
pub fn loops_between(from: Pose, to: Pose, radius: F64) -> List<Track> {
  var tracks = Side.all.flat_map(side => {
    last = to.turning_circle(side.opposite(), radius)
    loops(from.turning_circle(side, radius), from.course, last, to.course)
  })

  tracks.sort_by(track => track.length())
  tracks
}

pub fn loops_to_point(from: Pose, to: Point, radius: F64) -> List<Track> {
  var tracks = Side.all.flat_map(side => {
    last = Circle { center: to, radius: 0.0, side }
    loops(from.turning_circle(side, radius), from.course, last, from.course)
  })

  tracks.sort_by(track => track.length())
  tracks
}

pub fn loops_from_point(from: Point, to: Pose, radius: F64) -> List<Track> {
  loops_to_point(to.reversed(), from, radius).map(track => track.reversed())
}
