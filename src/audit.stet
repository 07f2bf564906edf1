// Checks a finished dive against the survey, without trusting the code that planned it.
import ./chart
import ./dives { Dive }
import ./geometry { Point, distance }
import ./legs { Leg, Pose }
import ./passes { Pass }
import ./survey { Site, Survey }
import ./vehicle { Vehicle }

pub table Fault | message: Str {
  wrong_start   | "doesn't start at a launch point"
  wrong_end     | "doesn't end at a recovery point"
  broken_track  | "has a gap or a corner"
  tight_turn    | "turns too tightly"
  trespass      | "comes too near a forbidden area"
  wrong_energy  | "misstates its energy"
  undercharged  | "takes more energy than it's charged"
  no_reserve    | "eats into the reserve"
  wrong_pass    | "doesn't fly a pass that it's been given"
  wrong_lead_in | "doesn't fly the survey's lead-in before a pass"
}

// Positions that are this close, in meters, are the same. So are courses, in radians.
const tolerance = 1e-3

pub fn site_at(sites: [Site], at: Point) -> read Site? {
  sites.first_where(site => distance(site.at, at) <= tolerance)
}

fn is_same(pose: Pose, other: Pose) -> Bool {
  distance(pose.at, other.at) <= tolerance and distance(pose.course, other.course) <= tolerance
}

// Whether the leg's length and circle really take the robot from its start to its end.
fn is_whole(leg: Leg) -> Bool {
  is_same(leg.pose_after(0.0), leg.start) and is_same(leg.pose_after(leg.length), leg.end)
}

fn is_along(run: Leg, line: Leg) -> Bool {
  run.circle is none
    and [line, line.reversed()].any(
      way => is_same(run.start, way.start) and is_same(run.end, way.end)
    )
}

// The track has no corner, so a straight leg before a pass is on its line.
fn is_lead_in(lead_in: Leg?, length: F64) -> Bool {
  leg = lead_in else return length == 0.0
  leg.circle is none and (distance(leg.start.at, leg.end.at) - length).abs() <= tolerance
}

// The track is unbroken, so if it starts outside a zone and keeps off its edges, it stays outside.
fn trespasses(survey: Survey, track: [Leg]) -> Bool {
  keep_off = survey.chart.clearance + chart.margin / 2.0
  survey.chart.zones.any(zone => match zone.shape {
    :polygon(polygon) => polygon.contains(track[0].start.at)
      or polygon.edges().any(edge => not track.all(leg => leg.gap_to(edge) > keep_off))
    :circle(disk) => not track.all(leg => leg.distance_to(disk.center) > disk.radius + keep_off)
  })
}

// The time at which the robot, drifting as it goes, has had just long enough to get from one point
// to the other. This works through the water, where the planner works over the ground.
fn seconds_between(vehicle: Vehicle, from: Point, to: Point) -> F64 {
  apart = to - from
  help = vehicle.current.dot(apart)
  headway = vehicle.speed * vehicle.speed - vehicle.current.length_squared()
  ((help * help + headway * apart.length_squared()).sqrt() - help) / headway
}

// A turn is timed along this many chords, which come to at least 99.8% of its length.
const chords = 32

fn is_enough(vehicle: Vehicle, leg: Leg, joules: Int) -> Bool {
  count = if leg.circle is none { 1 } else { chords }
  var seconds = 0.0, from = leg.start.at
  for chord in 1..=count {
    to = leg.pose_after(leg.length * F64(chord) / F64(count)).at
    seconds += seconds_between(vehicle, from, to)
    from = to
  }

  rounding = seconds * 1e-9 + tolerance / (vehicle.speed - vehicle.current.length())
  F64(joules) >= (seconds - rounding) * vehicle.power
}

// Returns the first thing that's wrong with a dive, or none if it's safe to fly.
pub fn fault(survey: Survey, passes: [Pass], dive: Dive) -> Fault? {
  track = dive.legs()
  if dive.visits.is_empty() { return :wrong_pass }
  if site_at(survey.launch_points, track[0].start.at) is none { return :wrong_start }
  if site_at(survey.recovery_points, track[track.size - 1].end.at) is none { return :wrong_end }
  for index, leg in track {
    if not is_whole(leg) { return :broken_track }
    if index > 0 and not is_same(track[index - 1].end, leg.start) { return :broken_track }
    if leg.circle is some(circle) and circle.radius < survey.vehicle.turn_radius() {
      return :tight_turn
    }
  }

  if trespasses(survey, track) { return :trespass }
  charges = track.map(leg => survey.vehicle.joules(leg))
  for index, leg in track {
    if not is_enough(survey.vehicle, leg, charges[index]) { return :undercharged }
  }

  joules = charges.sum()
  if joules != dive.joules() { return :wrong_energy }
  if joules > survey.battery.usable_joules() { return :no_reserve }
  for visit in dive.visits {
    pass = passes.get(visit.pass) else return :wrong_pass
    if not is_along(visit.run.line, pass.line) { return :wrong_pass }
    if not is_lead_in(visit.run.lead_in, survey.lead_in) { return :wrong_lead_in }
  }

  none
}
