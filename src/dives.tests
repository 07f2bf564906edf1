import ./layout
import ./samples { bay }
import ./survey { Survey }
import ./vehicle { Battery, Capacity }

fn schedule_for(survey: Survey) -> Schedule {
  router = Router(survey)
  found = passes.of_lines(router, layout.lay_out(survey, 0.0))
  usable_joules = survey.battery.usable_joules()
  Planner { passes: found, router, usable_joules }.schedule()
}

fn with_battery(capacity: Capacity) -> Survey {
  Survey { ..bay(), battery: Battery { capacity, reserve: 20 } }
}

fn order(schedule: Schedule) -> List<List<Int>> {
  schedule.dives.map(dive => dive.visits.map(visit => visit.pass))
}

test "one battery mows the whole bay, back and forth" {
  schedule = schedule_for(bay())
  expect order(schedule) == [[0, 1, 2, 3]]
  expect schedule.dives[0].visits.map(visit => visit.run.line.start.course.y)
    == [1.0, -1.0, 1.0, -1.0]

  // That's 100 m out, four passes, three turns of 61.4 m and about 182 m home.
  expect (F64(schedule.dives[0].joules()) / 36.0).is_near(2066.0, 2.0)
}

test "a smaller battery takes more dives" {
  expect order(schedule_for(with_battery(26))) == [[0, 1, 2, 3]]
  expect order(schedule_for(with_battery(20))) == [[0, 1], [2, 3]]
}

test "a robot that turns wide skips passes, and comes back for them" {
  survey = Survey { ..bay(), vehicle: Vehicle { ..bay().vehicle, still_water_radius: 50.0 } }
  expect order(schedule_for(survey))[0][..2] == [0, 2]
}

test "a battery that reaches nothing leaves every pass uncovered" {
  expect schedule_for(with_battery(1)) == Schedule { dives: [], uncovered: [0, 1, 2, 3] }
}

test "each pass has its own lead-in, which the dive pays for" {
  [dive] = schedule_for(Survey { ..bay(), lead_in: 30.0 }).dives else panic("one dive is enough")
  lead_ins = dive.steps().filter(step => step.purpose is :lead_in).map(step => step.leg)
  expect lead_ins.map(leg => (leg.start.at.y, leg.end.at.y))
    == [(-30.0, 0.0), (430.0, 400.0), (-30.0, 0.0), (430.0, 400.0)]

  expect dive.joules() == dive.legs().sum(leg => bay().vehicle.joules(leg))

  // The first lead-in is on the way. In each of the three turns, the 30 m across becomes a diagonal
  // of 42.4 m, and then comes the lead-in's 30 m.
  expect (F64(dive.joules()) / 36.0).is_near(2066.0 + 3.0 * 42.4, 2.0)
}

test "lead-ins may take another dive" {
  expect order(schedule_for(Survey { ..with_battery(26), lead_in: 30.0 })).size == 2
}
