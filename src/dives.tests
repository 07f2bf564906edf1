import ./layout
import ./samples { bay }
import ./survey { Survey }
import ./vehicle { Battery, Capacity }

fn schedule_for(survey: Survey) -> Schedule {
  router = Router(survey.chart, survey.vehicle)
  found = passes.of_lines(survey, router, layout.lay_out(survey, 0.0))
  usable_joules = survey.battery.usable_joules()
  Planner { passes: found, router, vehicle: survey.vehicle, usable_joules }.schedule()
}

fn with_battery(capacity: Capacity) -> Survey {
  Survey { ..bay(), battery: Battery { capacity, reserve: 20 } }
}

fn order(schedule: Schedule) -> List<List<Int>> {
  schedule.dives.map(dive => dive.visits.map(visit => visit.pass))
}

test "one battery mows the whole bay, back and forth" {
  schedule = schedule_for(bay())
  expect order(schedule) == [[0, 1, 2, 3]]
  expect schedule.dives[0].visits.map(visit => visit.run.start.course.y) == [1.0, -1.0, 1.0, -1.0]

  // That's 100 m out, four passes, three turns of 61.4 m and about 182 m home.
  expect (F64(schedule.dives[0].joules()) / 36.0).is_near(2066.0, 2.0)
}

test "a smaller battery takes more dives" {
  expect order(schedule_for(with_battery(26))) == [[0, 1, 2, 3]]
  expect order(schedule_for(with_battery(20))) == [[0, 1], [2, 3]]
}

test "a robot that turns wide skips passes, and comes back for them" {
  survey = Survey { ..bay(), vehicle: Vehicle { ..bay().vehicle, still_water_radius: 50.0 } }
  expect order(schedule_for(survey))[0][..2] == [0, 2]
}

test "a battery that reaches nothing leaves every pass uncovered" {
  expect schedule_for(with_battery(1)) == Schedule { dives: [], uncovered: [0, 1, 2, 3] }
}
