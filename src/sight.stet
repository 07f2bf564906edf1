// What the sonar sees from a straight line. It looks out at right angles to each side, but not past
// a forbidden area.
//
// These regions are only meant for dividing the ground, and may take in parts of the areas too.
import ./chart { Chart }
import ./geometry { Point, Segment }
import ./legs { Leg }
import ./patches { HalfPlane, Region }
import ./shapes { Disk, Shape }
import ./survey { Stretch }

// Printed positions are rounded, so a stretch reaches this many meters farther each way.
pub const rounding = 0.01

// Behind a circle is behind its diameter, or its chord on the track if its center isn't this side.
fn circle_screens(disk: Disk, side: HalfPlane) -> List<Segment> {
  short_by = max(-side.depth(disk.center), 0.0)
  if short_by >= disk.radius { return [] }
  half = side.inward.perpendicular() * (disk.radius * disk.radius - short_by * short_by).sqrt()
  middle = disk.center + side.inward * short_by
  [Segment { from: middle - half, to: middle + half }]
}

// Returns the lines that hide all the ground that's behind the shape, looking out from one side of
// a track. Each has what it hides on its right.
fn screens(shape: Shape, side: HalfPlane) -> List<Segment> {
  match shape {
    // Whether or not it starts inside, a look through a polygon leaves by an edge that faces away.
    :polygon(polygon) => polygon.edges().filter_map(edge => side.clip_edge(edge))
    :circle(disk) => circle_screens(disk, side)
  }
}

// Returns what's behind a screen, or none if the screen faces the track or is seen edge on.
fn shadow(screen: Segment, outward: Point) -> Region? {
  along = outward.perpendicular()
  if (screen.to - screen.from).dot(along) <= 0.0 { return none }
  Region {
    sides: [
      HalfPlane { at: screen.from, inward: along },
      HalfPlane { at: screen.to, inward: -along },
      HalfPlane.left_of(screen).opposite(),
    ],
  }
}

fn from_line(chart: Chart, start: Point, course: Point, length: F64, reach: F64) -> Region {
  left = course.perpendicular()
  sides: List<HalfPlane> = [
    HalfPlane { at: start + left * reach, inward: -left },
    HalfPlane { at: start - left * reach, inward: left },
    HalfPlane { at: start, inward: course },
    HalfPlane { at: start + course * length, inward: -course },
  ]

  var holes = List<Region>()
  for outward in [left, -left] {
    for zone in chart.zones {
      for screen in screens(zone.shape, HalfPlane { at: start, inward: outward }) {
        if sides.any(side => side.clip_edge(screen) is none) { continue }
        holes.push(shadow(screen, outward) else continue)
      }
    }
  }

  Region { sides, holes }
}

pub fn of_pass(chart: Chart, line: Leg, sonar_width: F64) -> Region {
  from_line(chart, line.start.at, line.start.course, line.length, sonar_width / 2.0)
}

pub fn of_stretch(chart: Chart, stretch: Stretch) -> Region {
  course = stretch.line.direction()
  length = stretch.line.length() + 2.0 * rounding
  from_line(
    chart,
    stretch.line.from - course * rounding,
    course,
    length,
    stretch.width / 2.0 + rounding,
  )
}
