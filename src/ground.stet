// The survey's ground as patches. It's what's inside the outline and not forbidden.
import ./geometry { Point, Polygon, Segment, distance }
import ./patches { HalfPlane, Region }
import ./shapes { Disk }
import ./survey { Survey }

// A circle is cut out along its tangents, which take up to this many meters of ground with it.
const circle_slack = 1e-3

// Cuts a box along the edges, into patches that no edge runs through.
fn cut_along(box: Polygon, edges: [Segment]) -> List<Polygon> {
  var in_box = copy edges
  for side in Region.of(box).sides { in_box = in_box.filter_map(edge => side.clip_edge(edge)) }

  var found = List<Polygon>(), waiting: List<(Polygon, List<Segment>)> = [(box, in_box)]
  while waiting.pop() is some((patch, crossing)) {
    if crossing.is_empty() {
      found.push(patch)
      continue
    }

    left = HalfPlane.left_of(crossing[crossing.size / 2])
    for side in [left, left.opposite()] {
      waiting.push(
        (side.clip(patch) else continue, crossing.filter_map(edge => side.clip_edge(edge)))
      )
    }
  }

  found
}

// Returns the parts of a patch that are outside a circle.
fn outside_circle(patch: Polygon, disk: Disk) -> List<Polygon> {
  (center, radius) = (disk.center, disk.radius)
  if patch.distance_to(center) >= radius { return [patch] }
  var found = List<Polygon>(), rest = patch
  loop {
    farthest = rest.corners.max_by(at => distance(at, center)) else panic("a patch has corners")
    if distance(farthest, center) <= radius + circle_slack { return found }
    outward = Segment { from: center, to: farthest }.direction()
    beyond = HalfPlane { at: center + outward * radius, inward: outward }
    found.push(beyond.clip(rest) else panic("the farthest corner is beyond the tangent"))
    rest = beyond.opposite().clip(rest) else return found
  }
}

fn middle_of(patch: Polygon) -> Point {
  var total = Point.zero()
  for at in patch.corners { total += at - patch.corners[0] }
  patch.corners[0] + total / F64(patch.corners.size)
}

pub fn as_patches(survey: Survey) -> List<Polygon> {
  var outlined = List<Polygon>(), disks = List<Disk>()
  for zone in survey.chart.zones {
    match zone.shape {
      :polygon(polygon) => outlined.push(polygon)
      :circle(disk) => disks.push(disk)
    }
  }

  edges = survey.outline.edges() + outlined.flat_map(shape => shape.edges())
  var found = cut_along(patches.box_around(survey.outline.corners), edges).filter(patch => {
    middle = middle_of(patch)
    survey.outline.contains(middle) and not outlined.any(shape => shape.contains(middle))
  })

  for disk in disks { found = found.flat_map(patch => outside_circle(patch, disk)) }

  found
}
