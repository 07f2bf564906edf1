// Writes a plan out for the operator.
import parallel
import unicode
import ./audit
import ./dives { Dive }
import ./exact { Area, Spot }
import ./geometry { Point, bearing_of }
import ./headings { Comparison }
import ./plan { Plan }
import ./resume { Progress }
import ./survey { Site, Survey }
import ./text_map
import ./vehicle { Battery, Percent, WattHours }
import ./waypoints { Way, Waypoint, centimeters, spot_at }

type Meters = Decimal(2)

fn meters(length_cm: Int) -> Text { Meters.units(length_cm).text() }

fn position(at: Spot) -> Text { "({meters(at.x)}, {meters(at.y)})" }

fn square_meters(area: F64) -> Text {
  if 0.0 < area < 1.0 { return "<1" }
  (area.round().to_int() else panic("the survey's ranges bound an area")).with_commas()
}

// Energy that's used is rounded up, and energy that's left is rounded down.
fn watt_hours(joules: Int) -> WattHours { WattHours.units(joules.ceil_div(36)) }

fn percent_left(battery: Battery, used: Int) -> Percent {
  // A dive that fits is never shown as under its reserve, and none is shown with more than it has.
  claim if used <= battery.usable_joules() { result.units >= battery.reserve.units }
  claim result.units * battery.joules() <= (battery.joules() - used) * 10_000

  Percent.units(((battery.joules() - used) * 10_000).floor_div(battery.joules()))
}

fn describe_current(current: Point) -> Text {
  if current.length() == 0.0 { return "none" }
  "{current.length().to_fixed(2)} m/s toward {bearing_of(current).to_fixed(1)} degrees"
}

fn summary(survey: Survey, plan: Plan, progress: Progress?) -> Text {
  (unseen, ground) = (square_meters(plan.coverage.unseen), square_meters(plan.coverage.ground))
  var rows: List<List<Text>> = [
    ["Heading", "{plan.heading} degrees"],
    ["Passes", "{plan.passes.size}, with {plan.schedule.uncovered.size} uncovered"],
    ["Dives", "{plan.schedule.dives.size}, using {watt_hours(plan.joules())} Wh in all"],
    ["Battery", "{survey.battery.capacity} Wh, with a reserve of {survey.battery.reserve}%"],
    ["Current", describe_current(survey.vehicle.current)],
    ["Turns", "{meters(centimeters(survey.vehicle.turn_radius()))} m in radius over the ground"],
  ]

  if survey.lead_in > 0.0 {
    rows.push(["Lead-in", "{meters(centimeters(survey.lead_in))} m before each pass"])
  }

  if progress is some(so_far) {
    rows.push(["Flown", "{square_meters(so_far.seen)} square meters already seen"])
  }

  rows.push(["Unseen", "{unseen} of {ground} square meters"])
  unicode.format_table(rows, [])
}

fn heading_table(comparison: Comparison) -> Text {
  var rows: List<List<Text>> = [
    ["Heading", "Passes", "Uncovered", "Dives", "Energy Wh", "Unseen m2"],
  ]

  for index, plan in comparison.plans {
    var row: List<Text> = [
      plan.heading.to_fixed(1),
      "{plan.passes.size}",
      "{plan.schedule.uncovered.size}",
      "{plan.schedule.dives.size}",
      "{watt_hours(plan.joules())}",
      square_meters(plan.coverage.unseen),
    ]

    if index == comparison.chosen { row.push("chosen") }
    rows.push(row)
  }

  "Headings compared\n" + unicode.format_table(rows, List.filled(6, unicode.Align.right))
}

fn describe_way(way: Way) -> Text {
  match way {
    :launch => "launch"
    :straight => "straight"
    :lead_in => "lead-in"
    :pass(index) => "pass {index + 1}"
    :turn(side, center) => "{side} turn around {position(center)}"
    :slight(side) => "slight {side}"
  }
}

fn waypoint_table(route: [Waypoint], areas: ProofOnly<[Area]>, survey: ProofOnly<Survey>) -> Text {
  // No route is printed that comes within the clearance of any of the survey's areas, that eats
  // into the reserve, or that has a pass without its whole lead-in.
  proved require waypoints.covers(areas, survey.chart) and waypoints.stays_out(areas, route)
  proved require route.size > 0 and route[route.size - 1].joules <= survey.battery.usable_joules()
  proved require waypoints.has_lead_ins(route, survey.lead_in)

  var rows: List<List<Text>> = [["#", "East", "North", "Course", "Leg m", "Used Wh", "Reached by"]]
  for number, waypoint in route {
    rows.push([
      "{number}",
      meters(waypoint.at.x),
      meters(waypoint.at.y),
      waypoint.bearing.to_fixed(1),
      meters(waypoint.length),
      "{watt_hours(waypoint.joules)}",
      describe_way(waypoint.way),
    ])
  }

  unicode.format_table(rows, List.filled(6, unicode.Align.right))
}

fn site_name(sites: [Site], at: Point) -> Text {
  (audit.site_at(sites, at) else panic("the audit found the dive's sites")).name
}

fn json_position(at: Spot) -> Text { "[{meters(at.x)}, {meters(at.y)}]" }

// Writes a pass as an entry for a survey's `flown`.
fn as_stretch(start: Spot, end: Spot, sonar_width: F64) -> Text {
  (from, to) = (json_position(start), json_position(end))
  "\{\"from\": {from}, \"to\": {to}, \"width_m\": {meters(centimeters(sonar_width))}}"
}

// The stretches are taken from the waypoints, so that the two have the same numbers.
fn stretches_line(survey: Survey, route: [Waypoint]) -> Text {
  var stretches = List<Text>()
  for index, waypoint in route {
    if waypoint.way is :pass(_) {
      stretches.push(as_stretch(route[index - 1].at, waypoint.at, survey.sonar_width))
    }
  }

  "Stretches: {stretches.join(", ")}\n"
}

fn dive_section(survey: Survey, number: Int, dive: Dive, lists_stretches: Bool) -> Text {
  proved require dive.is_priced(survey.vehicle) and dive.fits(survey.battery.usable_joules())
  proved require dive.has_lead_ins(survey.lead_in)

  route = waypoints.of_dive(survey.vehicle, dive)
  areas = waypoints.forbidden_areas(survey.chart)
  if not waypoints.is_clear(areas, route) { panic("a dive's waypoints lead into a forbidden area") }

  track = dive.legs()
  launch = site_name(survey.launch_points, track[0].start.at)
  recovery = site_name(survey.recovery_points, track[track.size - 1].end.at)
  flown = dive.visits.map(visit => "{visit.pass + 1}").join(", ")
  length = track.sum(leg => leg.length).to_fixed(0)
  minutes = (track.sum(leg => survey.vehicle.seconds(leg)) / 60.0).to_fixed(1)
  left = percent_left(survey.battery, dive.joules())
  "Dive {number}: from {launch} to {recovery}\n"
    + "Passes: {flown}\n"
    + (if lists_stretches { stretches_line(survey, route) } else { "" })
    + "{length} m in {minutes} min, using {watt_hours(dive.joules())} Wh and leaving {left}%\n"
    + waypoint_table(route, proof_only(areas), proof_only(survey))
}

fn uncovered_section(survey: Survey, plan: Plan) -> Text {
  if plan.schedule.uncovered.is_empty() { return "Uncovered passes: none\n" }
  var text = "Uncovered passes\n"
  for index in plan.schedule.uncovered {
    pass = plan.passes[index]
    reason = pass.why_uncovered(survey) else panic("it would have had a dive")
    ends = "{position(spot_at(pass.line.start.at))} to {position(spot_at(pass.line.end.at))}"
    text.add("pass {index + 1}, {ends}: {reason.message}\n")
  }

  text
}

pub fn write(survey: Survey, comparison: Comparison, lists_stretches: Bool = false) -> Text {
  proved require every each in comparison.plans { each.is_sound(survey) }

  plan = comparison.plans[comparison.chosen]
  var sections: List<Text> = [summary(survey, plan, comparison.progress), heading_table(comparison)]
  flown = plan.schedule.dives
  sections.append(
    parallel.filled_by(
      flown.size,
      index => dive_section(survey, index + 1, flown[index], lists_stretches),
    )
  )
  sections.push(uncovered_section(survey, plan))
  unflown = comparison.progress.map(so_far => so_far.unflown.patches())
  sections.push(text_map.draw(survey, plan.coverage.gaps, unflown))
  sections.join("\n")
}
