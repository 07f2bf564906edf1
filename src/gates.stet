// Gates are the poses, just off the zones' outer corners, that a detour may pass through.
import math { tau }
import ./chart { Chart, Zone }
import ./geometry { Point, point }
import ./legs { Pose }

// A corner has a gate for each this much that it turns.
const gate_angle = tau / 8.0

// Gates stand off by this multiple of the berth, so that the way between two neighbors is clear.
const standoff = 1.1

fn turned(direction: Point, angle: F64) -> Point {
  direction.rotate(point(angle.cos(), angle.sin()))
}

// Returns the directions in which a corner's gates lie from it. At a sharp corner, the first and
// the last are parallel to its edges, which lets the robot into a narrow channel.
fn outward_directions(zone: Zone, corner: Int) -> List<Point> {
  if zone.shape.corners.size == 1 {
    return List.filled_by(8, index => turned(point(1.0, 0.0), gate_angle * F64(index)))
  }

  (before, after) = (zone.shape.edge(corner - 1), zone.shape.edge(corner))
  arriving = (before.to - before.from) / before.length()
  leaving = after.to - after.from
  turn = arriving.cross(leaving).atan2(arriving.dot(leaving))
  outward = -arriving.perpendicular()  // The corners run counterclockwise.
  if turn <= 0.0 { return [] }
  if turn < gate_angle / 2.0 { return [turned(outward, turn / 2.0)] }
  steps = (turn / gate_angle - 1e-9).ceil().to_int() else panic("a corner turns at most halfway")
  List.filled_by(steps + 1, index => turned(outward, turn * F64(index) / F64(steps)))
}

// Returns the gates that are in open water, each in both directions.
pub fn around(chart: Chart) -> List<Pose> {
  var gates = List<Pose>()
  for zone in chart.zones {
    for index, corner in zone.shape.corners {
      for outward in outward_directions(zone, index) {
        gate = Pose {
          at: corner + outward * (chart.berth(zone) * standoff),
          course: outward.perpendicular(),
        }

        if chart.zone_near(gate.at) is none { gates.extend([gate, gate.reversed()]) }
      }
    }
  }

  gates
}

// Whether a taut track could run from one gate to the other. Trying only these saves most of the
// work of linking the gates.
pub fn are_in_line(from: Pose, to: Pose, turn_radius: F64) -> Bool {
  apart = to.at - from.at
  apart.length() < 4.0 * turn_radius
    or min(apart.dot(from.course), apart.dot(to.course)) >= 0.5 * apart.length()
}
