// Finds the ways out to each pass and home from it, and cuts up a pass that one battery can't fly.
import ./geometry { Point, distance }
import ./legs { Leg, Pose, negligible }
import ./routes { Route, Router }
import ./spans { Span }
import ./survey { Survey }
import ./turns { Place }
import ./vehicle { Vehicle }

// A pass as it's flown in one of its two directions. The sonar only sees along `line`, but `joules`
// pays for the lead-in too.
pub data Run { lead_in: Leg?, line: Leg, joules: Int }

fn Run.new(vehicle: Vehicle, lead_in: Leg?, line: Leg) -> Run {
  Run {
    lead_in,
    line,
    joules: (lead_in.map(leg => vehicle.joules(leg)) else 0) + vehicle.joules(line),
  }
}

// Where the way to the run has to end.
pub fn Run.start(self) -> Pose { @lead_in?.start else @line.start }

// A whole dive for just one run.
pub data Sortie { outbound: Route, run: Run, homeward: Route }

pub fn Sortie.joules(self) -> Int { @outbound.joules + @run.joules + @homeward.joules }

// There's a sortie for each direction that has a safe way out, lead-in and way home, whatever
// energy those take.
pub data Pass { line: Leg, sorties: List<Sortie> }

// The energy that's booked for each part is that of its legs.
pub spec fn Run.is_priced(self, vehicle: Vehicle) -> Bool {
  @joules == vehicle.joules(@line) + if @lead_in is some(leg) { vehicle.joules(leg) } else { 0 }
}

pub spec fn Sortie.is_priced(self, vehicle: Vehicle) -> Bool {
  @outbound.is_priced(vehicle) and @run.is_priced(vehicle) and @homeward.is_priced(vehicle)
}

pub spec fn Pass.is_priced(self, vehicle: Vehicle) -> Bool {
  every sortie in @sorties { sortie.is_priced(vehicle) }
}

// The leg is straight and this long, and it ends at the pose, on the same course all the way.
pub spec fn leads_into(leg: Leg, pose: Pose, length: F64) -> Bool {
  leg.circle is none
    and identical(leg.length, length)
    and identical(leg.end, pose)
    and identical(leg.start.course, pose.course)
    and identical(leg.start.at, pose.at - pose.course * length)
}

pub spec fn Run.has_lead_in(self, length: F64) -> Bool {
  leg = @lead_in else return length == 0.0
  length != 0.0 and leads_into(leg, @line.start, length)
}

pub spec fn Pass.has_lead_ins(self, length: F64) -> Bool {
  every sortie in @sorties { sortie.run.has_lead_in(length) }
}

// The pass is priced for the survey's vehicle, and has the survey's lead-in.
pub spec fn Pass.suits(self, survey: Survey) -> Bool {
  @is_priced(survey.vehicle) and @has_lead_ins(survey.lead_in)
}

// Whether a dive could fly this pass alone.
pub fn Pass.is_flyable(self, survey: Survey) -> Bool {
  usable_joules = survey.battery.usable_joules()
  @sorties.any(sortie => sortie.joules() <= usable_joules)
}

pub table Reason | message: Str {
  no_route       | "no safe way out to it and home was found"
  out_of_range   | "out of the battery's range"
}

// Says why no dive can fly this pass alone, or returns none if one can.
pub fn Pass.why_uncovered(self, survey: Survey) -> Reason? {
  if @is_flyable(survey) { return none }
  if @sorties.is_empty() { :no_route } else { :out_of_range }
}

// One end of a pass. `inward` faces along the pass, and `homeward` sets off the other way.
// `outbound` goes as far as the start of any lead-in, and is none if an area is in the lead-in's
// way.
data End { inward: Pose, lead_in: Leg?, outbound: Route?, homeward: Route? }

spec fn End.is_priced(self, vehicle: Vehicle) -> Bool {
  (if @outbound is some(route) { route.is_priced(vehicle) })
    and if @homeward is some(route) { route.is_priced(vehicle) }
}

spec fn End.has_lead_in(self, length: F64) -> Bool {
  leg = @lead_in else return length == 0.0
  length != 0.0 and leads_into(leg, @inward, length)
}

spec fn End.suits(self, survey: Survey) -> Bool {
  @is_priced(survey.vehicle) and @has_lead_in(survey.lead_in)
}

fn lead_in_to(end: Pose, length: F64) -> Leg? {
  if length == 0.0 { return none }
  Leg { start: Pose { ..end, at: end.at - end.course * length }, end, length }
}

fn way_out(router: Router, inward: Pose, lead_in: Leg?) -> Route? {
  launches = router.survey.launch_points.map(site => Place.site(site.at))
  leg = lead_in else return router.find(launches, [:pose(inward)])

  // A pass stops where there's just room to turn, so beside an area its lead-in often has none.
  if not router.survey.chart.is_clear(leg) or router.is_cut_off(leg.start, launches) { return none }
  router.find(launches, [:pose(leg.start)])
}

fn End.new(router: Router, inward: Pose) -> End {
  claim result.suits(router.survey)

  lead_in = lead_in_to(inward, router.survey.lead_in)
  recoveries = router.survey.recovery_points.map(site => Place.site(site.at))
  End {
    inward,
    lead_in,
    outbound: way_out(router, inward, lead_in),
    homeward: router.find([:pose(inward.reversed())], recoveries),
  }
}

// The poses have to be on one line, and face along it.
fn leg_between(start: Pose, end: Pose) -> Leg {
  Leg { start, end, length: distance(start.at, end.at) }
}

// Returns the end at a pose that's farther in, whose ways out and home run along the line and join
// this one's.
fn End.moved_in(self, survey: Survey, inward: Pose) -> End {
  claim result.suits(survey)

  lead_in = lead_in_to(inward, survey.lead_in)
  onward = leg_between(@lead_in?.start else @inward, lead_in?.start else inward)
  back = leg_between(@inward, inward).reversed()
  End {
    inward,
    lead_in,
    outbound: @outbound.map(route => Route(survey.vehicle, route.legs + [onward])),
    homeward: @homeward.map(route => Route(survey.vehicle, [back] + route.legs)),
  }
}

fn line_between(from: End, to: End) -> Leg { leg_between(from.inward, to.inward.reversed()) }

fn sortie_between(survey: Survey, from: End, to: End) -> Sortie? {
  Sortie {
    outbound: try from.outbound,
    run: Run(survey.vehicle, from.lead_in, line_between(from, to)),
    homeward: try to.homeward,
  }
}

fn pass_between(survey: Survey, first: End, last: End) -> Pass {
  claim if first.is_priced(survey.vehicle) and last.is_priced(survey.vehicle) {
    result.is_priced(survey.vehicle)
  }

  claim if first.has_lead_in(survey.lead_in) and last.has_lead_in(survey.lead_in) {
    result.has_lead_ins(survey.lead_in)
  }

  sorties = [sortie_between(survey, first, last), sortie_between(survey, last, first)]
  Pass { line: line_between(first, last), sorties: sorties.filter_map(sortie => sortie) }
}

// Both poses face along the pass.
fn pass_along(router: Router, start: Pose, end: Pose) -> Pass {
  claim result.suits(router.survey)

  pass_between(router.survey, End(router, start), End(router, end.reversed()))
}

// Whether a dive could go to the point and home if nothing were in the way.
fn is_in_reach(survey: Survey, at: Point) -> Bool {
  survey.launch_points.any(launch => {
    left = survey.battery.usable_joules() - survey.vehicle.least_joules(launch.at, at)
    survey.recovery_points.any(site => survey.vehicle.least_joules(at, site.at) <= left)
  })
}

// *Marks* are the poses along a line at which it may be cut, from its start to its end. A stop is a
// mark that's in reach. It has the mark's index, and the end for a piece that finishes there.
data Stop { mark: Int, pose: Pose, finish: End }

spec fn Stop.suits(self, survey: Survey) -> Bool { @finish.suits(survey) }

// A line may run far beyond the battery's range, so flown pieces are only looked for between these.
fn stops_among(router: Router, marks: [Pose]) -> List<Stop> {
  claim every stop in result { stop.suits(router.survey) }

  var stops = List<Stop>()
  for mark, pose in marks {
    if is_in_reach(router.survey, pose.at) {
      stops.push(Stop { mark, pose, finish: End(router, pose.reversed()) })
    }
  }

  stops
}

// A pass that a dive can fly, between two marks.
data Piece { from: Int, to: Int, pass: Pass }

// Returns the longest piece that has this end at the mark `from`, and finishes at a later stop.
fn longest_piece(survey: Survey, from: Int, first: End, later: [Stop]) -> Piece? {
  proved require first.suits(survey) and every stop in later { stop.suits(survey) }
  claim if result is some(piece) { piece.pass.suits(survey) }

  for stop in reverse later {
    pass = pass_between(survey, first, stop.finish)
    if pass.is_flyable(survey) { return Piece { from, to: stop.mark, pass } }
  }

  none
}

// The router may miss the best way to a cut. So that no cut strands ground that a longer piece
// would cover, the robot may come along the line from an earlier stop.
fn rescued_piece(router: Router, earlier: [Stop], cut: Stop, later: [Stop]) -> Piece? {
  proved require every stop in later { stop.suits(router.survey) }
  claim if result is some(piece) { piece.pass.suits(router.survey) }

  for stop in reverse earlier {
    first = End(router, stop.pose).moved_in(router.survey, cut.pose)
    if longest_piece(router.survey, cut.mark, first, later) is some(piece) { return piece }
  }

  none
}

// Returns the piece that starts soonest, at the mark `done` or after it.
fn next_piece(router: Router, stops: [Stop], done: Int) -> Piece? {
  proved require every stop in stops { stop.suits(router.survey) }
  claim if result is some(piece) { piece.pass.suits(router.survey) }

  for index in stops.partition_point(stop => stop.mark < done)..stops.size - 1 {
    (start, later) = (stops[index], stops[index + 1..])
    if longest_piece(router.survey, start.mark, End(router, start.pose), later) is some(piece) {
      return piece
    }

    if start.mark == done and rescued_piece(router, stops[..index], start, later) is some(piece) {
      return piece
    }
  }

  none
}

// Cuts a line at some of its marks, into the longest pieces that can be flown, and the pieces
// between them that can't.
fn cut_at(router: Router, marks: [Pose]) -> List<Pass> {
  claim every pass in result { pass.suits(router.survey) }

  stops = stops_among(router, marks)

  // The passes so far cover the line as far as the mark `done`.
  var found = List<Pass>(), done = 0
  while next_piece(router, stops, done) is some(piece) {
    if done < piece.from {
      found.push(pass_along(router, marks[done], marks[piece.from]))
    }

    found.push(piece.pass)
    done = piece.to
  }

  last = marks.size - 1
  if done < last { found.push(pass_along(router, marks[done], marks[last])) }
  found
}

// A line is cut at even steps, which are small beside both its length and the battery's range, but
// no smaller than half a swath.
fn step_count(survey: Survey, line: Leg) -> Int {
  vehicle = survey.vehicle

  // This is the average speed of a trip down the current and back up it.
  speed = vehicle.speed - vehicle.current.length_squared() / vehicle.speed
  range = F64(survey.battery.usable_joules()) / vehicle.power * speed
  step = max(min(line.length, range) / 16.0, survey.sonar_width / 2.0)
  (line.length / step).ceil().to_int() else panic("the survey's ranges bound the steps")
}

// Returns the lists of marks that are worth cutting a line at, with the preferred one first.
fn markings(survey: Survey, line: Leg, reason: Reason) -> List<List<Pose>> {
  steps = step_count(survey, line)
  even = List.filled_by(steps + 1, mark => line.pose_after(line.length * F64(mark) / F64(steps)))

  // Between two areas, the only room for lead-ins may be at the middle.
  needs_middle = survey.lead_in != 0.0 and reason is :no_route
  has_middle = steps % 2 == 0
  if has_middle or not needs_middle { return [even] }
  var with_middle = copy even
  with_middle.insert(steps / 2 + 1, line.pose_after(line.length / 2.0))
  [even, with_middle]
}

fn flown_length(survey: Survey, pieces: [Pass]) -> F64 {
  pieces.sum(piece => if piece.is_flyable(survey) { piece.line.length } else { 0.0 })
}

// Cuts up a line that no dive can fly whole, by the marking that lets the most of it be flown.
fn cut_up(router: Router, line: Leg, reason: Reason) -> List<Pass> {
  claim every pass in result { pass.suits(router.survey) }

  survey = router.survey
  var best = List<Pass>()
  for marks in markings(survey, line, reason) {
    pieces = cut_at(router, marks)
    if best.is_empty() or flown_length(survey, pieces) > flown_length(survey, best) + negligible {
      best = pieces
    }

    if best.all(piece => piece.is_flyable(survey)) { break }
  }

  best
}

// Returns the passes that the lines make, in the same order.
pub fn of_lines(router: Router, lines: [Leg]) -> List<Pass> {
  claim every pass in result { pass.suits(router.survey) }

  lines.flat_map(line => {
    whole = pass_along(router, line.start, line.end)
    reason = whole.why_uncovered(router.survey) else return [whole]
    cut_up(router, line, reason)
  })
}

// Returns these pieces of a pass, or the whole pass if it can be flown and one of them can't.
pub fn trimmed(router: Router, whole: Pass, pieces: [Span]) -> List<Pass> {
  claim if whole.is_priced(router.survey.vehicle) {
    every pass in result { pass.is_priced(router.survey.vehicle) }
  }

  claim if whole.has_lead_ins(router.survey.lead_in) {
    every pass in result { pass.has_lead_ins(router.survey.lead_in) }
  }

  // Trimming never leaves any of a pass uncovered that a dive could have flown.
  claim if whole.is_flyable(router.survey) {
    every pass in result { pass.is_flyable(router.survey) }
  }

  claim result.is_empty() == pieces.is_empty()

  line = whole.line
  found = pieces.map(piece => {
    start = if piece.low < negligible { line.start } else { line.pose_after(piece.low) }
    end = if piece.high > line.length - negligible { line.end } else { line.pose_after(piece.high) }
    if start == line.start and end == line.end { return whole }
    pass_along(router, start, end)
  })

  if whole.is_flyable(router.survey) and not found.all(pass => pass.is_flyable(router.survey)) {
    return [whole]
  }

  found
}
