// Gates are the poses, just off the zones' outer corners, that a detour may pass through.
import math { tau }
import ./chart { Chart }
import ./geometry { Point, Polygon, point }
import ./legs { Pose }
import ./shapes { Shape }

// Gates are `distance` from their corner, which has one for each `angle` that it turns.
data Spacing { distance: F64, angle: F64 }

// Gates stand off beyond the berth, so that the way between two neighbors is clear. That's by a
// tenth of the berth if there are eight to a circle, and a quarter as far if there are twice as
// many.
const widest_standoff = 0.1
const widest_angle = tau / 8.0

// This keeps a circle to about 250 gates.
const least_standoff = 1e-4

// Standing off by half a turning radius leaves the gates inside any channel with room to circle.
fn Spacing.new(berth: F64, turn_radius: F64) -> Spacing {
  standoff = (turn_radius / 2.0 / berth).clamp(least_standoff, widest_standoff)
  Spacing {
    distance: berth * (1.0 + standoff),
    angle: widest_angle * (standoff / widest_standoff).sqrt(),
  }
}

fn steps_in(turn: F64, gate_angle: F64) -> Int {
  (turn / gate_angle - 1e-9).ceil().to_int() else panic("the least standoff bounds the gates")
}

fn turned(direction: Point, angle: F64) -> Point {
  direction.rotate(point(angle.cos(), angle.sin()))
}

// Returns the directions in which a corner's gates lie from it. At a sharp corner, the first and
// the last are parallel to its edges, which lets the robot into a narrow channel.
fn outward_directions(polygon: Polygon, corner: Int, gate_angle: F64) -> List<Point> {
  (before, after) = (polygon.edge(corner - 1), polygon.edge(corner))
  arriving = (before.to - before.from) / before.length()
  leaving = after.to - after.from
  turn = arriving.cross(leaving).atan2(arriving.dot(leaving))
  outward = -arriving.perpendicular()  // The corners run counterclockwise.
  if turn <= 0.0 { return [] }
  if turn < gate_angle / 2.0 { return [turned(outward, turn / 2.0)] }
  steps = steps_in(turn, gate_angle)
  List.filled_by(steps + 1, index => turned(outward, turn * F64(index) / F64(steps)))
}

// Returns a corner or the center, and a direction from it, for each of a shape's gates.
fn spokes(shape: Shape, gate_angle: F64) -> List<(Point, Point)> {
  match shape {
    :polygon(polygon) => {
      var found = List<(Point, Point)>()
      for index, corner in polygon.corners {
        for outward in outward_directions(polygon, index, gate_angle) {
          found.push((corner, outward))
        }
      }

      found
    }
    :circle(disk) => {
      count = steps_in(tau, gate_angle)
      angles = List.filled_by(count, index => tau * F64(index) / F64(count))
      angles.map(angle => (disk.center, turned(point(1.0, 0.0), angle)))
    }
  }
}

// Returns the gates that are in open water, each in both directions.
pub fn around(chart: Chart, turn_radius: F64) -> List<Pose> {
  var gates = List<Pose>()
  for zone in chart.zones {
    spacing = Spacing(chart.berth(zone), turn_radius)
    for (hub, outward) in spokes(zone.shape, spacing.angle) {
      gate = Pose { at: hub + outward * spacing.distance, course: outward.perpendicular() }
      if chart.zone_near(gate.at) is none { gates.extend([gate, gate.reversed()]) }
    }
  }

  gates
}

// Whether a taut track could run from one gate to the other. Trying only these saves most of the
// work of linking the gates.
pub fn are_in_line(from: Pose, to: Pose, turn_radius: F64) -> Bool {
  apart = to.at - from.at
  apart.length() < 4.0 * turn_radius
    or min(apart.dot(from.course), apart.dot(to.course)) >= 0.5 * apart.length()
}
