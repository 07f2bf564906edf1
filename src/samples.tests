// Shapes that the tests share.
import ./chart { Zone }
import ./geometry { Polygon, direction_of, point }
import ./legs { Pose }

pub fn polygon(corners: [(F64, F64)]) -> Polygon {
  Polygon { corners: corners.map(((x, y)) => point(x, y)) }
}

pub fn rectangle(west: F64, south: F64, east: F64, north: F64) -> Polygon {
  polygon([(west, south), (east, south), (east, north), (west, north)])
}

pub fn block(west: F64, south: F64, east: F64, north: F64) -> Zone {
  Zone { name: "block", shape: rectangle(west, south, east, north) }
}

pub fn disk(x: F64, y: F64, radius: F64) -> Zone {
  Zone { name: "disk", shape: polygon([(x, y)]), radius }
}

pub fn pose(x: F64, y: F64, bearing: F64) -> Pose {
  Pose { at: point(x, y), course: direction_of(bearing) }
}
