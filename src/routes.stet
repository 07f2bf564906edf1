// Finds a cheap way from one place to another that stays clear of the forbidden areas.
import parallel
import ./basins { Basins }
import ./gates
import ./legs { Leg, Pose }
import ./survey { Survey }
import ./turns { Place, Style, Track }
import ./vehicle { Vehicle }

pub data Route { legs: List<Leg>, joules: Int }

pub fn Route.new(vehicle: Vehicle, take legs: List<Leg>) -> Route {
  claim result.is_priced(vehicle)

  joules = legs.sum(leg => vehicle.joules(leg))
  Route { legs, joules }
}

// The energy that's booked for the route is that of its legs.
pub spec fn Route.is_priced(self, vehicle: Vehicle) -> Bool {
  @joules == @legs.sum(leg => vehicle.joules(leg))
}

// A hop is a route by one track. It's `is_shortest` unless a zone is in the way of a shorter one.
data Hop { route: Route, is_shortest: Bool }

data Link { to: Int, joules: Int }

// A survey, and the ways through its water. `links[g]` has the hops from gate g to other gates.
pub type Router {
  pub readonly survey: Survey,
  basins: Basins,
  gates: List<Pose>,
  links: List<List<Link>>,
}

pub fn Router.new(survey: Survey) -> Router {
  claim identical(result.survey, survey)

  unlinked = Router {
    survey,
    basins: Basins(survey.chart),
    gates: gates.around(survey.chart, survey.vehicle.turn_radius()),
    links: [],
  }

  links = parallel.map(unlinked.gates, gate => unlinked.links_from(gate))
  Router { ..unlinked, links }
}

fn Router.links_from(self, gate: Pose) -> List<Link> {
  var links = List<Link>()
  for to, other in @gates {
    if other == gate or not gates.are_in_line(gate, other, @survey.vehicle.turn_radius()) {
      continue
    }

    if @hop(:pose(gate), :pose(other)) is some(hop) {
      links.push(Link { to, joules: hop.route.joules })
    }
  }

  links
}

// Returns the route along a track, unless a zone is in the way.
fn Router.follow(self, track: Track, to: Place) -> Route? {
  claim if result is some(route) { route.is_priced(@survey.vehicle) }

  if not track.legs.all(leg => @survey.chart.is_clear(leg)) { return none }

  // A track misses its end by a rounding error, which could be printed as another centimeter.
  var legs = copy track.legs
  if edit legs.last() is some(last) { last.end.at = to.at() }
  Route(@survey.vehicle, legs)
}

// What a hop is wanted for: to weigh it in a search, or to improve on the route that one found.
type Stage = searching | improving

// Says whether a loop is tried where no plain track is clear. Loops are slow to try, and most of
// the hops that a search weighs between two poses are never flown.
table may_loop(from: Place, to: Place, stage: Stage) -> Bool {
  :pose(_) | :pose(_) | :searching => false
  _        | _        | _          => true
}

// Returns the shortest plain track that's clear, or else the shortest loop that is.
fn Router.hop(self, from: Place, to: Place, stage: Stage = :searching) -> Hop? {
  claim if result is some(hop) { hop.route.is_priced(@survey.vehicle) }

  for style in [Style.plain, :looping] {
    if style is :looping and not may_loop(from, to, stage) { break }
    for rank, track in turns.tracks(from, to, @survey.vehicle.turn_radius(), style) {
      route = @follow(track, to) else continue
      return Hop { route, is_shortest: style is :plain and rank == 0 }
    }
  }

  none
}

// Whether the zones close the starts off from the goals. A search would try every gate to learn
// that.
fn Router.are_apart(self, starts: [Place], goals: [Place]) -> Bool {
  @basins.separate(starts.map(start => start.at()), goals.map(goal => goal.at()))
}

// Returns the cheapest route that it finds from any of the starts to any of the goals, if that
// takes at most `limit` joules. The starts have to be in open water.
pub fn Router.find(self, starts: [Place], goals: [Place], limit: Int = Int.max_value()) -> Route? {
  claim if result is some(route) { route.joules <= limit and route.is_priced(@survey.vehicle) }

  var best: Route? = none, bound = limit, least_obstructed: Int? = none
  for start in starts {
    for goal in goals {
      least = @survey.vehicle.least_joules(start.at(), goal.at())
      if least > bound { continue }
      hop = @hop(start, goal)
      if hop?.is_shortest != true { least_obstructed = min(least, least_obstructed else least) }
      if hop is some(found) and found.route.joules <= bound {
        best = found.route
        bound = found.route.joules - 1
      }
    }
  }

  if least_obstructed is some(least) and least <= bound and not @are_apart(starts, goals) {
    return @detour(starts, goals, bound) else best
  }

  best
}

// Returns a loop in place of a route that was found between two poses, if that's cheaper. Beside a
// shore, the route may go to a distant gate just to turn. It's never beaten by a plain track, which
// the search has tried.
pub fn Router.loop_if_cheaper(self, take route: Route, from: Pose, to: Pose) -> Route {
  claim result.joules <= old route.joules
  claim if (old route).is_priced(@survey.vehicle) { result.is_priced(@survey.vehicle) }

  direct = @hop(:pose(from), :pose(to), :improving) else return route
  if direct.route.joules < route.joules { direct.route } else { route }
}

// Whether the pose is closed off from the sites, or no hop leads to it from any site or gate, as
// when its back is to a wall. A search is slow to find that out, but each hop fails at once if it's
// flown backward.
pub fn Router.is_cut_off(self, pose: Pose, sites: [Place]) -> Bool {
  if @are_apart(sites, [:pose(pose)]) { return true }
  backward = Place.pose(pose.reversed())
  sites.all(site => @hop(backward, site) is none)
    and @gates.all(gate => @hop(backward, :pose(gate)) is none)
}

// How the search came to a gate.
type Via = start(Int) | gate(Int)

// `joules` is what it takes to reach the gate. It's none for a hop from a start that hasn't been
// tried yet, since most never need to be. No whole route this way takes less than `estimate`.
data Lead { gate: Int, via: Via, joules: Int?, estimate: Int }

fn is_better(lead: Lead, other: Lead) -> Bool { lead.estimate < other.estimate }

fn Router.least_to_finish(self, gate: Pose, goals: [Place]) -> Int {
  var least = Int.max_value()
  for goal in goals {
    least = min(least, @survey.vehicle.least_joules(gate.at, goal.at()))
  }

  least
}

// Searches by A* for the cheapest route that goes through gates.
fn Router.detour(self, starts: [Place], goals: [Place], limit: Int) -> Route? {
  claim if result is some(route) { route.joules <= limit and route.is_priced(@survey.vehicle) }

  to_finish = @gates.map(gate => @least_to_finish(gate, goals))
  var first_leads = List<Lead>()
  for index, start in starts {
    for gate, pose in @gates {
      if to_finish[gate] > limit { continue }
      estimate = @survey.vehicle.least_joules(start.at(), pose.at) + to_finish[gate]
      if estimate <= limit {
        first_leads.push(Lead { gate, via: :start(index), joules: none, estimate })
      }
    }
  }

  var leads = Heap.of(first_leads, is_better), cheapest = List.filled(@gates.size, Int.max_value())
  var came_by = List<Via?>.filled(@gates.size, none), best: Route? = none, bound = limit
  while leads.pop(is_better) is some(lead) and lead.estimate <= bound {
    if came_by[lead.gate] is not none { continue }
    here = Place.pose(@gates[lead.gate])
    joules = lead.joules else {
      cost = (@hop(@place_of(lead.via, starts), here) else continue).route.joules
      leads.push(Lead { ..lead, joules: cost, estimate: cost + to_finish[lead.gate] }, is_better)
      continue
    }

    came_by[lead.gate] = lead.via
    for goal in goals {
      if @hop(here, goal) is some(last) and joules + last.route.joules <= bound {
        route = Route(@survey.vehicle, @legs_to(lead.gate, came_by, starts) + last.route.legs)
        if route.joules > bound { panic("a route costs what the search added up") }
        bound = route.joules - 1
        best = route
      }
    }

    for link in @links[lead.gate] {
      cost = joules + link.joules
      if cost >= cheapest[link.to] { continue }
      cheapest[link.to] = cost
      leads.push(
        Lead {
          gate: link.to,
          via: :gate(lead.gate),
          joules: cost,
          estimate: cost + to_finish[link.to],
        },
        is_better,
      )
    }
  }

  best
}

fn Router.place_of(self, via: Via, starts: [Place]) -> Place {
  match via {
    :start(index) => starts[index]
    :gate(index) => :pose(@gates[index])
  }
}

// Retraces the search from a gate back to its start.
fn Router.legs_to(self, last_gate: Int, came_by: [Via?], starts: [Place]) -> List<Leg> {
  var legs = List<Leg>(), at = Via.gate(last_gate)
  while at is :gate(gate) {
    via = came_by[gate] else panic("the search has been through each gate on the way")
    hop = @hop(@place_of(via, starts), :pose(@gates[gate])) else panic("the search made this hop")
    legs = hop.route.legs + legs
    at = via
  }

  legs
}
