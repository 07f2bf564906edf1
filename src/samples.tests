// Ranges, shapes and surveys that the tests share.
import ./chart { Chart, Zone }
import ./geometry { Polygon, Segment, direction_of, point }
import ./legs { Pose }
import ./shapes { Disk }
import ./survey { Site, Stretch, Survey }
import ./vehicle { Battery, Vehicle }

pub type Degrees = Int where 0 <= it < 360

// A current's speed in tenths of a meter a second, up to nearly that of the bay's robot.
pub type CurrentTenths = Int where 0 <= it <= 19

pub fn polygon(corners: [(F64, F64)]) -> Polygon {
  Polygon { corners: corners.map(((x, y)) => point(x, y)) }
}

pub fn rectangle(west: F64, south: F64, east: F64, north: F64) -> Polygon {
  polygon([(west, south), (east, south), (east, north), (west, north)])
}

pub fn outlined(name: Str, outline: Polygon) -> Zone { Zone { name, shape: :polygon(outline) } }

pub fn block(west: F64, south: F64, east: F64, north: F64) -> Zone {
  outlined("block", rectangle(west, south, east, north))
}

pub fn disk(x: F64, y: F64, radius: F64) -> Zone {
  Zone { name: "disk", shape: :circle(Disk { center: point(x, y), radius }) }
}

pub fn pose(x: F64, y: F64, bearing: F64) -> Pose {
  Pose { at: point(x, y), course: direction_of(bearing) }
}

pub fn site(name: Str, x: F64, y: F64) -> Site { Site { name, at: point(x, y) } }

pub fn stretch(from_x: F64, from_y: F64, to_x: F64, to_y: F64, width: F64) -> Stretch {
  Stretch { line: Segment { from: point(from_x, from_y), to: point(to_x, to_y) }, width }
}

// A bay of 200 m by 400 m in still water, where a meter takes 36 J, so a watt-hour lasts 100 m.
pub fn bay(zones: [Zone] = []) -> Survey {
  Survey {
    outline: rectangle(0.0, 0.0, 200.0, 400.0),
    chart: Chart(zones, 0.0),
    launch_points: [site("quay", 25.0, -100.0)],
    recovery_points: [site("quay", 25.0, -100.0)],
    sonar_width: 50.0,
    spacing: 50.0,
    vehicle: Vehicle {
      speed: 2.0,
      power: 72.0,
      still_water_radius: 10.0,
      current: point(0.0, 0.0),
    },
    battery: Battery { capacity: 100, reserve: 20 },
  }
}
