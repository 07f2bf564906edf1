// Measures the ground that a set of passes leaves unseen.
//
// The survey's ground is what's inside the outline and not forbidden. The sonar sees half its width
// to each side of a pass, but not past a forbidden area, which may be land.
import ./borders
import ./geometry { Frame, Polygon, Segment }
import ./legs { Leg }
import ./shapes { Shape }
import ./spans { Span }
import ./survey { Survey }

// A strip at right angles to the passes, which has `line` down its middle and `area` square meters
// of unseen ground in it.
pub data Strip { line: Segment, thickness: F64, area: F64 }

fn Strip.outline(self) -> Polygon {
  (from, to) = (@line.from, @line.to)
  aside = (to - from).perpendicular() * (@thickness / 2.0 / @line.length())
  Polygon { corners: [from - aside, to - aside, to + aside, from + aside] }
}

// All the unseen ground is in some gap. A resumed plan's gaps are patches, which are wholly unseen.
pub type Gap = strip(Strip) | patch(Polygon)

pub fn Gap.outline(self) -> Polygon {
  match self {
    :strip(strip) => strip.outline()
    :patch(patch) => patch
  }
}

// The areas are in square meters.
pub data Coverage { ground: F64, unseen: F64, gaps: List<Gap> }

pub fn Coverage.seen(self) -> F64 { @ground - @unseen }

// The outline is measured in at least this many slices.
const least_slices = 400

// Anything thinner than this, in meters, is taken for a rounding error.
const hairline = 1e-3

// Here x runs across the passes, and y along them.
data Swath { x: F64, extent: Span }

// Returns slices of y such that no pass ends, and no border has a corner or crosses another, inside
// one. So each stretch of ground on one side of a slice runs steadily across to the other.
fn slices(extent: Span, landmarks: [F64]) -> List<Span> {
  even = List.filled_by(
    least_slices,
    index => extent.low + extent.length() * F64(index) / F64(least_slices),
  )
  cuts =
    (even + landmarks.filter(y => extent.low < y < extent.high) + [extent.high]).sorted_by(y => y)
  var found = List<Span>(), low = extent.low
  for high in cuts {
    if high - low < hairline { continue }
    found.push(Span { low, high })
    low = high
  }

  found
}

// The stretches of the line at `y` that are the survey's ground, and those that aren't forbidden.
data Cut { y: F64, ground: List<Span>, water: List<Span> }

fn Cut.new(outline: Polygon, zones: [Shape], y: F64) -> Cut {
  forbidden = spans.union(zones.flat_map(shape => spans.inside_shape(shape, y)))

  // Rounding leaves cracks where the outline follows a zone's edge.
  ground = spans.subtract(spans.inside(outline, y), forbidden).filter(span => span.length() > 1e-6)
  Cut { y, ground, water: spans.subtract([spans.whole_line], forbidden) }
}

// Returns the reach of the passes that no forbidden area hides this stretch of ground from.
fn Cut.in_sight(self, ground: Span, swaths: [Swath], width: F64) -> List<Span> {
  pool = @water.first_where(span => span.has(ground.middle())) else panic("ground is in water")
  spans.union(swaths.filter_map(swath => {
    if not (swath.extent.has(@y) and pool.has(swath.x)) { return none }
    Span { low: swath.x - width / 2.0, high: swath.x + width / 2.0 }
  }))
}

// Returns the y of each corner, or of a circle's bottom, middle and top.
fn levels(shape: Shape) -> List<F64> {
  match shape {
    :polygon(polygon) => polygon.corners.map(corner => corner.y)
    :circle(disk) => [disk.center.y - disk.radius, disk.center.y, disk.center.y + disk.radius]
  }
}

// The runs have to be parallel to the heading.
pub fn measure(survey: Survey, heading: F64, runs: [Leg]) -> Coverage {
  along = Frame.along(heading)
  frame = Frame { x_axis: along.y_axis, y_axis: along.x_axis }
  outline = frame.project(survey.outline)
  zones = survey.chart.zones.map(zone => zone.shape.projected(frame))
  swaths = runs.map(run => {
    (start, end) = (frame.local(run.start.at), frame.local(run.end.at))
    Swath { x: start.x, extent: spans.hull([start.y, end.y]) }
  })

  corners = outline.corners.map(corner => corner.y)
  var landmarks = corners + swaths.flat_map(swath => [swath.extent.low, swath.extent.high])
  landmarks.extend(zones.flat_map(shape => levels(shape)))
  crossings =
    borders.crossings(survey.chart.zones.map(zone => zone.shape) + [Shape.polygon(survey.outline)])
  landmarks.extend(crossings.map(at => frame.local(at).y))

  var coverage = Coverage { ground: 0.0, unseen: 0.0, gaps: [] }
  for slice in slices(spans.hull(corners), landmarks) {
    // A gap may taper to nothing within a slice, so each half is measured just inside its end.
    thickness = slice.length() / 2.0
    inset = min(hairline, thickness)
    cuts = [slice.low + inset, slice.high - inset].map(y => Cut(outline, zones, y))
    for half, cut in cuts {
      y = slice.low + (F64(half) + 0.5) * thickness
      facing = cuts[1 - half].ground
      for index, ground in cut.ground {
        coverage.ground += thickness * ground.length()

        // A stretch of ground may slant, so it's followed to the other side of the slice.
        far = if facing.size == cut.ground.size { facing[index] } else { ground }
        if max(ground.length(), far.length()) < hairline { continue }
        swept = spans.hull([ground.low, ground.high, far.low, far.high])
        for span in spans.subtract([swept], cut.in_sight(ground, swaths, survey.sonar_width)) {
          if span.length() < hairline { continue }
          area = thickness * (span.overlap(ground)?.length() else 0.0)
          line = Segment { from: frame.world(span.low, y), to: frame.world(span.high, y) }
          coverage.unseen += area
          coverage.gaps.push(:strip(Strip { line, thickness, area }))
        }
      }
    }
  }

  coverage
}
