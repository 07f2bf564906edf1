// Finds where the borders of shapes cross one another.
import ./geometry { Point, Segment, distance }
import ./shapes { Disk, Shape }

pub fn where_edges_cross(edge: Segment, other: Segment) -> Point? {
  (span, other_span, apart) = (edge.to - edge.from, other.to - other.from, other.from - edge.from)
  slant = span.cross(other_span)
  if slant == 0.0 { return none }
  (share, other_share) = (apart.cross(other_span) / slant, apart.cross(span) / slant)
  if 0.0 <= share <= 1.0 and 0.0 <= other_share <= 1.0 { edge.from + span * share } else { none }
}

// Returns the ends of the disk's chord that has this middle and runs along a unit vector.
fn chord_ends(disk: Disk, middle: Point, along: Point) -> List<Point> {
  half_squared = disk.radius * disk.radius - (middle - disk.center).length_squared()
  if half_squared < 0.0 { return [] }
  [middle - along * half_squared.sqrt(), middle + along * half_squared.sqrt()]
}

fn where_edge_crosses(edge: Segment, disk: Disk) -> List<Point> {
  along = (edge.to - edge.from).normalize() else return []
  middle = edge.from + along * (disk.center - edge.from).dot(along)
  chord_ends(disk, middle, along).filter(at => 0.0 <= (at - edge.from).dot(along) <= edge.length())
}

fn where_circles_cross(disk: Disk, other: Disk) -> List<Point> {
  toward = (other.center - disk.center).normalize() else return []
  apart = distance(disk.center, other.center)
  offset = (apart + (disk.radius.powi(2) - other.radius.powi(2)) / apart) / 2.0
  chord_ends(disk, disk.center + toward * offset, toward.perpendicular())
}

fn where_shapes_cross(shape: Shape, other: Shape) -> List<Point> {
  match (shape, other) {
    (:circle(disk), :circle(other_disk)) => where_circles_cross(disk, other_disk)
    (:circle(disk), :polygon(polygon)) | (:polygon(polygon), :circle(disk)) => {
      polygon.edges().flat_map(edge => where_edge_crosses(edge, disk))
    }
    (:polygon(polygon), :polygon(other_polygon)) => {
      others = other_polygon.edges()
      polygon.edges().flat_map(edge => others.filter_map(each => where_edges_cross(edge, each)))
    }
  }
}

pub fn crossings(all_shapes: [Shape]) -> List<Point> {
  var found = List<Point>()
  for index, shape in all_shapes {
    for other in all_shapes[..index] { found.append(where_shapes_cross(shape, other)) }
  }

  found
}
