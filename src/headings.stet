// Plans a survey at several headings, and chooses among them.
import parallel
import ./audit
import ./geometry { bearing_of }
import ./plan { Plan }
import ./resume { Progress }
import ./routes { Router }
import ./survey { Stretch, Survey }

const degrees_apart = 15
const edges_tried = 4

// A plan that sees this share of what the best one sees is as good, so that a scrap of ground
// doesn't cost a dive.
const enough_seen = 0.995

// Stretches are tied if their lengths are this close, in meters, so that rounding doesn't decide.
const tied_within = 1e-7

fn longest_stretch(flown: [Stretch]) -> read Stretch? {
  most = (try flown.max_by(stretch => stretch.line.length())).line.length()
  flown.first_where(stretch => stretch.line.length() >= most - tied_within)
}

// Returns even steps around a half circle, and the bearings of the current, the longest edges and
// the longest flown stretch.
pub fn worth_trying(survey: Survey) -> List<F64> {
  longest = survey.outline.edges().sorted_by(edge => -edge.length())
  var directions = longest.first_items(edges_tried).map(edge => edge.to - edge.from)
  if survey.vehicle.current.length() > 0.0 { directions.push(survey.vehicle.current) }
  if longest_stretch(survey.flown) is some(stretch) { directions.push(stretch.line.direction()) }
  var headings = directions.map(direction => bearing_of(direction).floor_mod(180.0).round_to(1))
  for degrees in 0..180 by degrees_apart { headings.push(F64(degrees)) }
  headings.sort_by(heading => heading)
  headings.dedup()
  headings
}

// `seen` is in square meters.
data Score { seen: F64, dives: Int, joules: Int }

spec fn Score.sees_enough(self, scores: [Score]) -> Bool {
  every other in scores { @seen >= 0.995 * other.seen }
}

spec fn Score.is_cheaper_than(self, other: Score) -> Bool {
  @dives < other.dives or (@dives == other.dives and @joules < other.joules)
}

// Of those that see enough, the fewest dives win, then the least energy, and then the first.
fn winner(scores: [Score]) -> Int {
  claim 0 <= result < scores.size
  claim if every score in scores { 0.0 <= score.seen <= 1e20 } {
    scores[result].sees_enough(scores) and every other in scores {
      if other.sees_enough(scores) { not other.is_cheaper_than(scores[result]) }
    }
  }

  most_seen = (scores.max_by(score => score.seen) else panic("there's a heading")).seen
  best =
    scores.find_min_by(score => (score.seen < enough_seen * most_seen, score.dives, score.joules))
  best else panic("there's a heading")
}

pub data Comparison { plans: List<Plan>, chosen: Int, progress: Progress? }

// Whether to tell the operator that no dive is possible. A resumed plan may have none just because
// the ground that's left isn't worth one, so there every heading counts.
pub fn Comparison.is_dead_end(self) -> Bool {
  // It's never said of a plan that has a dive.
  claim if result and 0 <= @chosen < @plans.size { @plans[@chosen].schedule.dives.is_empty() }

  if @progress is none { return @plans[@chosen].schedule.dives.is_empty() }
  @plans.all(each => each.schedule.dives.is_empty() and not each.is_finished)
}

pub fn compare(survey: Survey, headings: [F64]) -> Comparison {
  require not headings.is_empty()

  claim result.plans.size == headings.size and 0 <= result.chosen < result.plans.size
  claim every each in result.plans { each.is_sound(survey) }
  claim every each in result.plans {
    every dive in each.schedule.dives { audit.fault(survey, each.passes, dive) is none }
  }

  router = Router(survey)
  progress = resume.progress(survey)
  plans = parallel.map(headings, heading => plan.for_heading(router, heading, progress))
  scores = plans.map(each => {
    Score { seen: each.coverage.seen(), dives: each.schedule.dives.size, joules: each.joules() }
  })

  Comparison { plans, chosen: winner(scores), progress }
}
