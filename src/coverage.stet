// Measures the ground that a set of passes leaves unseen.
//
// The survey's ground is what's inside the outline and not forbidden. The sonar sees half its width
// to each side of a pass, but not past a forbidden area, which may be land.
import ./geometry { Frame, Segment }
import ./legs { Leg }
import ./spans { Span }
import ./survey { Survey }

// A strip of unseen ground, at right angles to the passes.
pub data Gap { line: Segment, thickness: F64 }

// The areas are in square meters.
pub data Coverage { ground: F64, unseen: F64, gaps: List<Gap> }

pub fn Coverage.seen(self) -> F64 { @ground - @unseen }

// The outline is measured in at least this many slices.
const least_slices = 400

// Anything thinner than this, in meters, is taken for a rounding error.
const hairline = 1e-3

// Here x runs across the passes, and y along them.
data Swath { x: F64, extent: Span }

// Returns slices of y such that no pass ends, and no shape has a corner, inside one.
fn slices(extent: Span, landmarks: [F64]) -> List<Span> {
  even = List.filled_by(
    least_slices,
    index => extent.low + extent.length() * F64(index) / F64(least_slices),
  )
  cuts =
    (even + landmarks.filter(y => extent.low < y < extent.high) + [extent.high]).sorted_by(y => y)
  var found = List<Span>(), low = extent.low
  for high in cuts {
    if high - low < hairline { continue }
    found.push(Span { low, high })
    low = high
  }

  found
}

// Returns what the sonar sees of the line at `y`, given the open water on it.
fn seen_spans(swaths: [Swath], width: F64, y: F64, water: [Span]) -> List<Span> {
  spans.union(swaths.filter_map(swath => {
    if not (swath.extent.low <= y <= swath.extent.high) { return none }
    pool = try water.first_where(span => span.low <= swath.x <= span.high)
    pool.overlap(Span { low: swath.x - width / 2.0, high: swath.x + width / 2.0 })
  }))
}

// The runs have to be parallel to the heading.
pub fn measure(survey: Survey, heading: F64, runs: [Leg]) -> Coverage {
  along = Frame.along(heading)
  frame = Frame { x_axis: along.y_axis, y_axis: along.x_axis }
  outline = frame.project(survey.outline)
  zones = survey.chart.zones.map(zone => (frame.project(zone.shape), zone.radius))
  swaths = runs.map(run => {
    (start, end) = (frame.local(run.start.at), frame.local(run.end.at))
    Swath { x: start.x, extent: spans.hull([start.y, end.y]) }
  })

  corners = outline.corners.map(corner => corner.y)
  var landmarks = corners + swaths.flat_map(swath => [swath.extent.low, swath.extent.high])
  for (shape, radius) in zones {
    for corner in shape.corners {
      landmarks.extend([corner.y - radius, corner.y, corner.y + radius])
    }
  }

  var coverage = Coverage { ground: 0.0, unseen: 0.0, gaps: [] }
  for slice in slices(spans.hull(corners), landmarks) {
    // A gap may taper to nothing within a slice, so it's looked for just inside both ends.
    thickness = slice.length() / 2.0
    inset = min(hairline, thickness)
    for y in [slice.low + inset, slice.high - inset] {
      forbidden = spans.union(zones.flat_map(((shape, radius)) => spans.near(shape, radius, y)))
      ground = spans.subtract(spans.inside(outline, y), forbidden)
      seen =
        seen_spans(swaths, survey.sonar_width, y, spans.subtract([spans.whole_line], forbidden))
      coverage.ground += thickness * ground.sum(span => span.length())
      for span in spans.subtract(ground, seen) {
        if span.length() < hairline { continue }
        coverage.unseen += thickness * span.length()
        line = Segment { from: frame.world(span.low, y), to: frame.world(span.high, y) }
        coverage.gaps.push(Gap { line, thickness })
      }
    }
  }

  coverage
}
