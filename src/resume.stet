// What's left of a survey after the stretches that have been flown.
import ./coverage { Coverage }
import ./geometry { Point }
import ./ground
import ./legs { Leg, negligible }
import ./patches { Patchwork }
import ./sight
import ./spans { Span }
import ./survey { Stretch, Survey }

// `seen` is the square meters of ground that the stretches have seen, and `unflown` is the rest.
pub data Progress { ground: F64, seen: F64, unflown: Patchwork }

// Returns none for a fresh survey.
pub fn progress(survey: Survey) -> Progress? {
  claim (result is none) == survey.flown.is_empty()

  if survey.flown.is_empty() { return none }
  all_ground = ground.as_patches(survey)
  sights = survey.flown.map(stretch => sight.of_stretch(survey.chart, stretch))
  division = Patchwork(all_ground).divide(sights)
  Progress {
    ground: patches.area(all_ground),
    seen: patches.area(division.inside),
    unflown: Patchwork(division.outside),
  }
}

// Measures the ground that neither the stretches nor the runs see.
pub fn Progress.coverage(self, survey: Survey, runs: [Leg]) -> Coverage {
  sights = runs.map(run => sight.of_pass(survey.chart, run, survey.sonar_width))
  unseen = @unflown.divide(sights).outside
  Coverage { ground: @ground, unseen: patches.area(unseen), gaps: :patches(unseen) }
}

// A piece that's shorter than this, in meters, isn't worth flying.
const shortest_piece = 0.05

// Pieces that are this close, in meters, are one.
const crack = 1e-4

// Returns how far along a pass the points lie.
fn extent_along(line: Leg, points: [Point]) -> Span {
  spans.hull(points.map(at => (at - line.start.at).dot(line.start.course)))
}

// Returns the part of a pass that a stretch could have been pasted from, if there is one. Rounding
// the ends of a short pass turns it, and then its swath no longer covers that of the pass.
fn retraced(line: Leg, sonar_width: F64, stretch: Stretch) -> Span? {
  off_line = [stretch.line.from, stretch.line.to].map(
    at => line.start.course.cross(at - line.start.at).abs()
  )
  to_spare = sight.rounding + min(stretch.width - sonar_width, 0.0) / 2.0
  if max(off_line[0], off_line[1]) > to_spare { return none }
  ends = extent_along(line, [stretch.line.from, stretch.line.to])
  Span { low: ends.low - sight.rounding, high: ends.high + sight.rounding }
}

// Returns the pieces of a pass that are still to be flown, in meters from its start.
pub fn Progress.pieces(self, survey: Survey, line: Leg) -> List<Span> {
  in_sight = @unflown.within(sight.of_pass(survey.chart, line, survey.sonar_width))

  // The slivers that were left out of the patches may leave cracks between them.
  useful = spans.union(in_sight.map(patch => extent_along(line, patch.corners)), slack: crack)

  // A piece that goes on past what was pasted is left whole, so that it meets the flown ground.
  pasted =
    spans.union(survey.flown.filter_map(stretch => retraced(line, survey.sonar_width, stretch)))
  left = useful.filter(span => not pasted.any(done => done.has(span.low) and done.has(span.high)))

  // Rounding mustn't decide a length that's exactly at either limit.
  long_enough = left.filter(span => span.length() > shortest_piece - negligible)
  spans.union(long_enough, slack: survey.sonar_width - negligible)
}
