// Joins passes into dives that each fit one battery.
import ./legs { Leg, Pose }
import ./passes { Pass, Run, Sortie }
import ./routes { Route, Router }
import ./vehicle { Vehicle }

// The robot gets to a pass, and flies it. `pass` is an index, which is one less than its number.
pub data Visit { approach: Route, pass: Int, run: Run }

pub data Dive { visits: List<Visit>, homeward: Route }

pub data Schedule { dives: List<Dive>, uncovered: List<Int> }

pub fn Visit.joules(self) -> Int { @approach.joules + @run.joules }

pub fn Dive.joules(self) -> Int { @visits.sum(visit => visit.joules()) + @homeward.joules }

// What a leg of a dive is for. A pass has its index.
pub type Purpose = transit | lead_in | pass(Int)

pub data Step { leg: Leg, purpose: Purpose = :transit }

// This is the one track, which is both audited and printed.
pub fn Dive.steps(self) -> List<Step> {
  claim every vehicle: Vehicle {
    if @is_priced(vehicle) {
      charged(vehicle, result) == spent(@visits) + @homeward.joules
    }
  }

  claim every length: F64 {
    if @has_lead_ins(length) { are_led_in(result, length) }
  }

  var found = List<Step>()
  for index, visit in @visits {
    invariant every vehicle: Vehicle {
      if @is_priced(vehicle) { charged(vehicle, found) == spent(@visits[..index]) }
    }

    add_transit(edit found, visit.approach)
    if visit.run.lead_in is some(leg) { found.push(Step { leg, purpose: :lead_in }) }
    found.push(Step { leg: visit.run.line, purpose: :pass(visit.pass) })
  }

  add_transit(edit found, @homeward)
  found
}

fn add_transit(edit steps: List<Step>, route: Route) {
  claim every vehicle: Vehicle {
    if route.is_priced(vehicle) {
      charged(vehicle, steps) == charged(vehicle, old steps) + route.joules
    }
  }

  claim every length: F64 {
    if are_led_in(old steps, length) { are_led_in(steps, length) }
  }

  for index, leg in route.legs {
    invariant every vehicle: Vehicle {
      charged(vehicle, steps)
        == charged(vehicle, old steps) + route.legs[..index].sum(each => vehicle.joules(each))
    }

    steps.push(Step { leg })
  }
}

pub fn Dive.legs(self) -> List<Leg> { @steps().map(step => step.leg) }

pub spec fn charged(vehicle: Vehicle, steps: [Step]) -> Int {
  steps.sum(step => vehicle.joules(step.leg))
}

// The exact energy of a dive's passes and the ways to them, as the claims count it.
spec fn spent(visits: [Visit]) -> Int {
  visits.sum(visit => visit.approach.joules + visit.run.joules)
}

pub spec fn Dive.fits(self, usable_joules: Int) -> Bool {
  spent(@visits) + @homeward.joules <= usable_joules
}

spec fn Visit.is_priced(self, vehicle: Vehicle) -> Bool {
  @approach.is_priced(vehicle) and @run.is_priced(vehicle)
}

// The energy that's booked for each part is that of its legs.
pub spec fn Dive.is_priced(self, vehicle: Vehicle) -> Bool {
  @homeward.is_priced(vehicle) and every visit in @visits { visit.is_priced(vehicle) }
}

pub spec fn Dive.has_lead_ins(self, length: F64) -> Bool {
  every visit in @visits { visit.run.has_lead_in(length) }
}

// Unless the length is 0, the step just before each pass is its whole lead-in.
pub spec fn are_led_in(steps: [Step], length: F64) -> Bool {
  every index, step in steps {
    if step.purpose is :pass(_) and length != 0.0 {
      index > 0
        and steps[index - 1].purpose is :lead_in
        and passes.leads_into(steps[index - 1].leg, step.leg.start, length)
    }
  }
}

spec fn times_visited(visits: [Visit], pass: Int) -> Int {
  visits.count(visit => visit.pass == pass)
}

spec fn times_listed(list: [Int], pass: Int) -> Int { list.count(each => each == pass) }

// How often the dives fly a pass, plus how often it's listed as uncovered.
pub spec fn times_assigned(dives: [Dive], uncovered: [Int], pass: Int) -> Int {
  dives.sum(dive => times_visited(dive.visits, pass)) + times_listed(uncovered, pass)
}

// What the dives are made from.
pub data Planner { passes: [Pass], router: read Router, usable_joules: Int }

pub fn Planner.vehicle(self) -> Vehicle { @router.survey.vehicle }

pub spec fn Planner.is_priced(self) -> Bool {
  every pass in @passes { pass.is_priced(@vehicle()) }
}

pub spec fn Planner.has_lead_ins(self, length: F64) -> Bool {
  every pass in @passes { pass.has_lead_ins(length) }
}

// A way to go on with a dive: the pass at `slot` in the waiting list, flown as in its `sortie`th
// sortie. Getting there takes at least `least` joules.
data Candidate { slot: Int, sortie: Int, least: Int }

data Extension { slot: Int, visit: Visit, homeward: Route }

fn is_nearer(candidate: Candidate, other: Candidate) -> Bool { candidate.least < other.least }

fn Planner.candidates(self, from: Pose, waiting: [Int], left: Int) -> List<Candidate> {
  var found = List<Candidate>()
  for slot, pass in waiting {
    for index, sortie in @passes[pass].sorties {
      least = @vehicle().least_joules(from.at, sortie.run.start().at)
      if least + sortie.run.joules + sortie.homeward.joules <= left {
        found.push(Candidate { slot, sortie: index, least })
      }
    }
  }

  found
}

// Returns the waiting pass that's cheapest to get to, of those that the robot can fly and come home
// from with `left` joules.
fn Planner.extension(self, from: Pose, waiting: [Int], left: Int) -> Extension? {
  claim if result is some(next) {
    0 <= next.slot < waiting.size and next.visit.pass == waiting[next.slot]
  }

  claim if result is some(next) {
    next.visit.approach.joules + next.visit.run.joules + next.homeward.joules <= left
  }

  claim if @is_priced() and result is some(next) {
    next.visit.is_priced(@vehicle()) and next.homeward.is_priced(@vehicle())
  }

  claim every length: F64 {
    if @has_lead_ins(length) and result is some(next) { next.visit.run.has_lead_in(length) }
  }

  var candidates = Heap.of(@candidates(from, waiting, left), is_nearer)
  var best: Extension? = none, bound = left
  while candidates.pop(is_nearer) is some(candidate) and candidate.least <= bound {
    pass = waiting[candidate.slot]
    sortie = @passes[pass].sorties[candidate.sortie]
    limit = min(bound, left - sortie.run.joules - sortie.homeward.joules)
    start = sortie.run.start()
    found = @router.find([:pose(from)], [:pose(start)], limit) else continue
    bound = found.joules - 1
    visit = Visit { approach: @router.loop_if_cheaper(found, from, start), pass, run: sortie.run }
    best = Extension { slot: candidate.slot, visit, homeward: sortie.homeward }
  }

  best
}

// A dive, and the passes that would still be waiting after it.
data Draft { dive: Dive, waiting: List<Int> }

// The first pass and each that was waiting is now either in the dive or still waiting.
spec fn Draft.follows(self, first: Int, waited: [Int]) -> Bool {
  every pass: Int {
    times_visited(@dive.visits, pass) + times_listed(@waiting, pass)
      == times_listed(waited, pass) + if pass == first { 1 } else { 0 }
  }
}

// Starts a dive with a sortie to one pass, and adds waiting passes for as long as any fits.
fn Planner.draft(self, first: Int, sortie: Sortie, waiting: [Int]) -> Draft {
  claim if sortie.outbound.joules + sortie.run.joules + sortie.homeward.joules <= @usable_joules {
    result.dive.fits(@usable_joules)
  }

  claim result.follows(first, waiting)
  claim if @is_priced() and sortie.is_priced(@vehicle()) { result.dive.is_priced(@vehicle()) }
  claim every length: F64 {
    if @has_lead_ins(length) and sortie.run.has_lead_in(length) { result.dive.has_lead_ins(length) }
  }

  visit = Visit { approach: sortie.outbound, pass: first, run: sortie.run }
  var visits: List<Visit> = [visit], homeward = sortie.homeward, rest = copy waiting
  var left = @usable_joules - visit.joules(), here = sortie.run.line.end
  while @extension(here, rest, left) is some(next) {
    invariant left == @usable_joules - spent(visits)

    left -= next.visit.joules()
    here = next.visit.run.line.end
    visits.push(next.visit)
    homeward = next.homeward
    _ = rest.remove(next.slot)
  }

  Draft { dive: Dive { visits, homeward }, waiting: rest }
}

// A dive is better if it surveys more whole meters, or as many for less energy.
fn Dive.merit(self) -> (F64, Int) {
  (@visits.sum(visit => visit.run.line.length).round(), -@joules())
}

pub spec fn Planner.is_out_of_reach(self, pass: Int) -> Bool {
  0 <= pass < @passes.size and every sortie in @passes[pass].sorties {
    sortie.outbound.joules + sortie.run.joules + sortie.homeward.joules > @usable_joules
  }
}

// Returns the best dive that starts with this pass, in either direction, or none if neither fits.
fn Planner.best_draft(self, first: Int, waiting: [Int]) -> Draft? {
  claim if result is some(draft) {
    draft.dive.fits(@usable_joules) and draft.follows(first, waiting)
  }

  claim if @is_priced() and result is some(draft) { draft.dive.is_priced(@vehicle()) }
  claim if result is none { @is_out_of_reach(first) }
  claim every length: F64 {
    if @has_lead_ins(length) and result is some(draft) { draft.dive.has_lead_ins(length) }
  }

  var best: Draft? = none
  for sortie in @passes[first].sorties {
    if sortie.joules() > @usable_joules { continue }
    draft = @draft(first, sortie, waiting)
    if best is some(rival) and rival.dive.merit() >= draft.dive.merit() { continue }
    best = draft
  }

  best
}

// Works across the outline, starting each dive at the first pass that's still waiting.
pub fn Planner.schedule(self) -> Schedule {
  // Every dive gets home on the usable part of the battery.
  claim every dive in result.dives { dive.fits(@usable_joules) }
  claim if @is_priced() {
    every dive in result.dives { dive.is_priced(@vehicle()) }
  }

  claim every length: F64 {
    if @has_lead_ins(length) {
      every dive in result.dives { dive.has_lead_ins(length) }
    }
  }

  // Each pass is in exactly one dive or is listed as uncovered, and there are no others.
  claim every pass: Int {
    times_assigned(result.dives, result.uncovered, pass)
      == if 0 <= pass < @passes.size { 1 } else { 0 }
  }

  // No pass is given up on that a dive of its own could fly.
  claim every pass in result.uncovered { @is_out_of_reach(pass) }

  var dives = List<Dive>(), uncovered = List<Int>()
  var waiting = List.filled_by(@passes.size, pass => pass)
  while not waiting.is_empty() {
    invariant every pass: Int {
      times_assigned(dives, uncovered, pass) + times_listed(waiting, pass)
        == if 0 <= pass < @passes.size { 1 } else { 0 }
    }

    first = waiting.remove(0)
    if @best_draft(first, waiting) is some(draft) {
      dives.push(draft.dive)
      waiting = draft.waiting
    } else {
      uncovered.push(first)
    }
  }

  Schedule { dives, uncovered }
}
