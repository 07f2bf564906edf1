// Measures the ground that a set of passes leaves unseen.
//
// The survey's ground is what's inside the outline and not forbidden. The sonar sees half its width
// to each side of a pass, but not past a forbidden area, which may be land.
//
// Unseen ground is found in two ways, and so has two shapes:
// - A fresh plan's passes are parallel, so a line across them meets each swath in a plain span.
//   This module measures along such lines, which is quick for any number of passes, and gives a
//   *strip* for each span that's unseen.
// - Flown stretches run any way, so no line is across them all. And the pieces that are left to fly
//   have to end just where the unflown ground does, which takes its real shape. So resume.stet cuts
//   each swath out of the ground, and is left with *patches*.
//
// Neither can stand in for the other, since their figures differ slightly. They also check each
// other, in ground.tests and sight.tests.
import ./borders
import ./geometry { Frame, Polygon, Segment }
import ./legs { Leg }
import ./shapes { Shape }
import ./spans { Span }
import ./survey { Survey }

// A strip at right angles to the passes, which has `line` down its middle and `area` square meters
// of unseen ground in it.
pub data Strip { line: Segment, thickness: F64, area: F64 }

fn Strip.outline(self) -> Polygon {
  (from, to) = (@line.from, @line.to)
  aside = (to - from).perpendicular() * (@thickness / 2.0 / @line.length())
  Polygon { corners: [from - aside, to - aside, to + aside, from + aside] }
}

// All the unseen ground is in some gap. A patch is wholly unseen, and a strip may not be.
pub type Gaps = strips(List<Strip>) | patches(List<Polygon>)

pub fn Gaps.outlines(self) -> List<Polygon> {
  match self {
    :strips(strips) => strips.map(strip => strip.outline())
    :patches(patches) => patches
  }
}

// The areas are in square meters.
pub data Coverage { ground: F64, unseen: F64, gaps: Gaps }

pub fn Coverage.seen(self) -> F64 { @ground - @unseen }

// The outline is measured in at least this many slices.
const least_slices = 400

// Anything thinner than this, in meters, is taken for a rounding error.
const hairline = 1e-3

data Swath { x: F64, extent: Span }

// A survey and its passes, in a frame where x runs across the passes and y along them.
data Scene {
  frame: Frame,
  outline: Polygon,
  zones: List<Shape>,
  swaths: List<Swath>,
  sonar_width: F64,
}

fn Scene.new(survey: Survey, heading: F64, runs: [Leg]) -> Scene {
  along = Frame.along(heading)
  frame = Frame { x_axis: along.y_axis, y_axis: along.x_axis }
  swaths = runs.map(run => {
    (start, end) = (frame.local(run.start.at), frame.local(run.end.at))
    Swath { x: start.x, extent: spans.hull([start.y, end.y]) }
  })

  Scene {
    frame,
    outline: frame.project(survey.outline),
    zones: survey.chart.zones.map(zone => zone.shape.projected(frame)),
    swaths,
    sonar_width: survey.sonar_width,
  }
}

// Returns the y of each corner, or of a circle's bottom, middle and top.
fn levels(shape: Shape) -> List<F64> {
  match shape {
    :polygon(polygon) => polygon.corners.map(corner => corner.y)
    :circle(disk) => [disk.center.y - disk.radius, disk.center.y, disk.center.y + disk.radius]
  }
}

// Returns each y at which a pass ends, or a border has a corner or crosses another.
fn Scene.landmarks(self, survey: Survey) -> List<F64> {
  crossings =
    borders.crossings(survey.chart.zones.map(zone => zone.shape) + [Shape.polygon(survey.outline)])
  @swaths.flat_map(swath => [swath.extent.low, swath.extent.high])
    + levels(:polygon(@outline))
    + @zones.flat_map(shape => levels(shape))
    + crossings.map(at => @frame.local(at).y)
}

// Returns slices of y with no landmark inside one. So each stretch of ground on one side of a slice
// runs steadily across to the other.
fn slices(extent: Span, landmarks: [F64]) -> List<Span> {
  even = List.filled_by(
    least_slices,
    index => extent.low + extent.length() * F64(index) / F64(least_slices),
  )
  cuts =
    (even + landmarks.filter(y => extent.low < y < extent.high) + [extent.high]).sorted_by(y => y)
  var found = List<Span>(), low = extent.low
  for high in cuts {
    if high - low < hairline { continue }
    found.push(Span { low, high })
    low = high
  }

  found
}

// The stretches of the line at `y` that are the survey's ground, and those that aren't forbidden.
data Cut { y: F64, ground: List<Span>, water: List<Span> }

fn Scene.cut(self, y: F64) -> Cut {
  forbidden = spans.union(@zones.flat_map(shape => spans.inside_shape(shape, y)))

  // Rounding leaves cracks where the outline follows a zone's edge.
  ground = spans.subtract(spans.inside(@outline, y), forbidden).filter(span => span.length() > 1e-6)
  Cut { y, ground, water: spans.subtract([spans.whole_line], forbidden) }
}

// Returns the reach of the passes that no forbidden area hides this stretch of ground from.
fn Scene.in_sight(self, cut: Cut, ground: Span) -> List<Span> {
  pool = cut.water.first_where(span => span.has(ground.middle())) else panic("ground is in water")
  spans.union(@swaths.filter_map(swath => {
    if not (swath.extent.has(cut.y) and pool.has(swath.x)) { return none }
    Span { low: swath.x - @sonar_width / 2.0, high: swath.x + @sonar_width / 2.0 }
  }))
}

// Half of a slice, with its middle at `y`. It's measured along `cut`, and `facing` is the ground at
// the slice's other end.
data Half { y: F64, thickness: F64, cut: Cut, facing: List<Span> }

// A gap may taper to nothing within a slice, so each half is measured just inside its end.
fn Scene.halves(self, slice: Span) -> [Half; 2] {
  thickness = slice.length() / 2.0
  inset = min(hairline, thickness)
  (low, high) = (@cut(slice.low + inset), @cut(slice.high - inset))
  [
    Half { y: slice.low + 0.5 * thickness, thickness, cut: low, facing: high.ground },
    Half { y: slice.low + 1.5 * thickness, thickness, cut: high, facing: low.ground },
  ]
}

fn Scene.unseen_strips(self, half: Half) -> List<Strip> {
  var strips = List<Strip>()
  for index, ground in half.cut.ground {
    // A stretch of ground may slant, so it's followed to the other side of the slice.
    far = if half.facing.size == half.cut.ground.size { half.facing[index] } else { ground }
    if max(ground.length(), far.length()) < hairline { continue }
    swept = spans.hull([ground.low, ground.high, far.low, far.high])
    for span in spans.subtract([swept], @in_sight(half.cut, ground)) {
      if span.length() < hairline { continue }
      line = Segment { from: @frame.world(span.low, half.y), to: @frame.world(span.high, half.y) }
      area = half.thickness * (span.overlap(ground)?.length() else 0.0)
      strips.push(Strip { line, thickness: half.thickness, area })
    }
  }

  strips
}

// The runs have to be parallel to the heading.
pub fn measure(survey: Survey, heading: F64, runs: [Leg]) -> Coverage {
  scene = Scene(survey, heading, runs)
  extent = spans.hull(levels(:polygon(scene.outline)))
  var ground = 0.0, strips = List<Strip>()
  for slice in slices(extent, scene.landmarks(survey)) {
    for half in scene.halves(slice) {
      for span in half.cut.ground { ground += half.thickness * span.length() }
      strips.append(scene.unseen_strips(half))
    }
  }

  Coverage { ground, unseen: strips.sum(strip => strip.area), gaps: :strips(strips) }
}
