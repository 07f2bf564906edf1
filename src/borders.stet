// Finds where the borders of shapes cross one another.
import ./chart { Zone }
import ./geometry { Point, Segment, distance }

pub fn where_edges_cross(edge: Segment, other: Segment) -> Point? {
  (span, other_span, apart) = (edge.to - edge.from, other.to - other.from, other.from - edge.from)
  slant = span.cross(other_span)
  if slant == 0.0 { return none }
  (share, other_share) = (apart.cross(other_span) / slant, apart.cross(span) / slant)
  if 0.0 <= share <= 1.0 and 0.0 <= other_share <= 1.0 { edge.from + span * share } else { none }
}

// Returns the ends of the circle's chord that has this middle and runs along a unit vector.
fn chord_ends(center: Point, radius: F64, middle: Point, along: Point) -> List<Point> {
  half_squared = radius * radius - (middle - center).length_squared()
  if half_squared < 0.0 { return [] }
  [middle - along * half_squared.sqrt(), middle + along * half_squared.sqrt()]
}

fn where_edge_crosses(edge: Segment, circle: Zone) -> List<Point> {
  along = (edge.to - edge.from).normalize() else return []
  center = circle.shape.corners[0]
  middle = edge.from + along * (center - edge.from).dot(along)
  chord_ends(center, circle.radius, middle, along)
    .filter(at => { 0.0 <= (at - edge.from).dot(along) <= edge.length() })
}

fn where_circles_cross(circle: Zone, other: Zone) -> List<Point> {
  (center, other_center) = (circle.shape.corners[0], other.shape.corners[0])
  toward = (other_center - center).normalize() else return []
  apart = distance(center, other_center)
  offset = (apart + (circle.radius.powi(2) - other.radius.powi(2)) / apart) / 2.0
  chord_ends(center, circle.radius, center + toward * offset, toward.perpendicular())
}

fn where_zones_cross(zone: Zone, other: Zone) -> List<Point> {
  match (zone.radius > 0.0, other.radius > 0.0) {
    (true, true) => where_circles_cross(zone, other)
    (true, false) => other.shape.edges().flat_map(edge => where_edge_crosses(edge, zone))
    (false, true) => zone.shape.edges().flat_map(edge => where_edge_crosses(edge, other))
    (false, false) => {
      others = other.shape.edges()
      zone.shape.edges().flat_map(edge => others.filter_map(each => where_edges_cross(edge, each)))
    }
  }
}

// Each zone has to be a circle, or a polygon with no radius.
pub fn crossings(zones: [Zone]) -> List<Point> {
  var found = List<Point>()
  for index, zone in zones {
    for other in zones[..index] { found.append(where_zones_cross(zone, other)) }
  }

  found
}
