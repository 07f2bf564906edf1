import ./chart { Chart }
import ./geometry { direction_of, point }
import ./legs { Side, straight }
import ./plan
import ./routes { Router }
import ./samples { CurrentTenths, Degrees, bay, block, disk, pose, site }
import ./vehicle { Battery, Vehicle }

// Plans the bay's one dive, tampers with it, and audits it against another survey.
fn fault_in(survey: Survey, tamper: fn(edit Dive)) -> Fault? {
  made = plan.for_heading(Router(bay()), 0.0)
  var dive = copy made.schedule.dives[0]
  tamper(edit dive)
  fault(survey, made.passes, dive)
}

fn fault_under(survey: Survey) -> Fault? {
  fault_in(survey, _ => {})
}

test "a dive is only good for the survey that it was planned for" {
  elsewhere = [site("pier", 26.0, -100.0)]
  expect fault_under(bay()) is none
  expect fault_under(Survey { ..bay(), launch_points: elsewhere }) == :wrong_start
  expect fault_under(Survey { ..bay(), recovery_points: elsewhere }) == :wrong_end
  expect fault_under(Survey { ..bay(), battery: Battery { capacity: 25, reserve: 20 } })
    == :no_reserve
  drifting = Vehicle { ..bay().vehicle, current: point(0.1, 0.0) }
  expect fault_under(Survey { ..bay(), vehicle: drifting }) == :tight_turn
}

test "a zone is noticed on a pass, in a turn, on the way home and all around" {
  for zone in [
    disk(75.0, 200.0, 1.0),
    disk(27.9, 407.1, 0.5),
    disk(100.0, -56.0, 5.0),
    block(-900.0, -900.0, 900.0, 900.0),
  ] {
    expect fault_under(bay([zone])) == :trespass
  }

  beside = [disk(50.0, 200.0, 20.0)]
  expect fault_under(bay(beside)) is none
  expect fault_under(Survey { ..bay(), chart: Chart(beside, 5.0) }) == :trespass
}

test "a dive that's been tampered with is refused" {
  expect fault_in(bay(), dive => dive.visits[1].approach.legs.clear()) == :broken_track
  expect fault_in(bay(), dive => dive.visits[1].run.line.length -= 1.0) == :broken_track
  expect fault_in(bay(), dive => dive.homeward.joules -= 1) == :wrong_energy
  expect fault_in(bay(), dive => dive.visits[1].pass = 2) == :wrong_pass
}

test "a dive needs the survey's whole lead-in, and a zone is noticed on one" {
  survey = Survey { ..bay(), lead_in: 30.0 }
  made = plan.for_heading(Router(survey), 0.0)
  dive = made.schedule.dives[0]
  expect fault(survey, made.passes, dive) is none
  expect fault(Survey { ..survey, lead_in: each(0.0, 30.01) }, made.passes, dive) == :wrong_lead_in
  expect fault_under(survey) == :wrong_lead_in

  buoyed = Survey { ..survey, chart: Chart([disk(75.0, 415.0, 1.0)], 0.0) }
  expect fault(buoyed, made.passes, dive) == :trespass
}

test "a leg's charge is enough in any current, and a little less isn't" (
  from: Degrees,
  sweep: Degrees,
  side: Side,
  strength: CurrentTenths,
) {
  vehicle = Vehicle { ..bay().vehicle, current: direction_of(37.0) * (F64(strength) / 10.0) }
  start = pose(297_000.0, 6_700_000.0, F64(from))
  line = straight(start, 1000.0)
  expect is_enough(vehicle, line, vehicle.joules(line))
  expect not is_enough(vehicle, line, vehicle.joules(line) - 3)

  turn = start.turning_circle(side, 500.0).arc(start.course, direction_of(F64(from + sweep) + 0.5))
  expect is_enough(vehicle, turn, vehicle.joules(turn))
  expect not is_enough(vehicle, turn, vehicle.joules(turn) * 9 / 10 - 3)
}
