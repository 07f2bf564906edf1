// Lays parallel passes over the outline, and clips them around the forbidden areas.
import ./geometry { Frame }
import ./legs { Leg, Pose, Side, straight }
import ./spans { Span }
import ./survey { Survey }

// Passes are clipped this many meters short, so that rounding can't put an end too near a zone.
const slack = 0.01

// A pass that a zone clips to less than this, in meters, isn't worth a number.
const shortest_pass = 0.05

// The line at `y` that passes lie on, and the band of ground that's theirs to see.
data Lane { y: F64, band: Span }

// The outer swaths end at the outline's edges, and the rest are spread evenly between them.
fn lanes(extent: Span, width: F64, spacing: F64) -> List<Lane> {
  spread = extent.length() - width
  if spread < 1e-6 { return [Lane { y: extent.middle(), band: extent }] }
  gaps = ((spread - 5e-7) / spacing).ceil().to_int() else panic("the survey's ranges bound it")
  gap = spread / F64(gaps)
  List.filled_by(gaps + 1, index => {
    y = extent.low + width / 2.0 + gap * F64(index)
    low = if index == 0 { extent.low } else { y - gap / 2.0 }
    high = if index == gaps { extent.high } else { y + gap / 2.0 }

    // An edge of the outline that lies between two bands mustn't be rounded into both.
    Lane { y, band: Span { low: low + 1e-6, high: high - 1e-6 } }
  })
}

// The tip of a corner may only just reach into a lane, and still needs a pass.
fn long_enough(span: Span) -> Span {
  middle = span.middle()
  Span { low: min(span.low, middle - shortest_pass), high: max(span.high, middle + shortest_pass) }
}

fn has_room_to_turn(survey: Survey, pose: Pose) -> Bool {
  radius = survey.vehicle.turn_radius()
  Side.all.any(
    side => survey.chart.is_clear(pose.turning_circle(side, radius).full_turn(pose.course))
  )
}

// Returns the first x, going from `from` toward `to`, where the robot has room to circle.
fn first_room(survey: Survey, frame: Frame, y: F64, from: F64, to: F64) -> F64? {
  if not from.is_finite() { return from }
  step = max(survey.vehicle.turn_radius() / 8.0, 0.25)
  var moved = 0.0
  while moved < (to - from).abs() {
    x = from + moved.copysign(to - from)
    if has_room_to_turn(survey, Pose { at: frame.world(x, y), course: frame.x_axis }) { return x }
    moved += step
  }

  none
}

// Pulls a stretch of open water back from the zones at its ends, so that the robot can turn before
// them. Returns none if it can't turn anywhere.
fn with_turning_room(survey: Survey, frame: Frame, y: F64, water: Span) -> Span? {
  low = try first_room(survey, frame, y, water.low, water.high)
  high = try first_room(survey, frame, y, water.high, low)
  Span { low, high }
}

// Returns the passes for a heading, from left to right and then in the heading's direction.
pub fn lay_out(survey: Survey, heading: F64) -> List<Leg> {
  frame = Frame.along(heading)
  outline = frame.project(survey.outline)
  cores =
    survey.chart.zones.map(zone => (frame.project(zone.shape.core()), survey.chart.berth(zone)))
  extent = spans.hull(outline.corners.map(corner => corner.y))
  var passes = List<Leg>()
  for lane in lanes(extent, survey.sonar_width, survey.spacing) {
    wanted = spans.union(spans.shadow(outline, lane.band).map(span => long_enough(span)))
    blocked = cores.flat_map(((core, berth)) => spans.near(core, berth + slack, lane.y))
    for water in spans.subtract([spans.whole_line], spans.union(blocked)) {
      if wanted.all(span => span.overlap(water) is none) { continue }

      // A stretch with no room is kept whole. It's flown if there's a way through, or else listed.
      usable = with_turning_room(survey, frame, lane.y, water) else water
      for span in wanted.filter_map(each => each.overlap(usable)) {
        start = Pose { at: frame.world(span.low, lane.y), course: frame.x_axis }
        if span.length() >= shortest_pass { passes.push(straight(start, span.length())) }
      }
    }
  }

  passes
}
