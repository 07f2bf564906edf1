import ./chart { Chart }
import ./geometry { direction_of, point }
import ./legs { straight }
import ./samples { CurrentTenths, Degrees, bay, block, disk, pose, site }
import ./vehicle { Battery, Capacity, Vehicle, WattHours }

// Returns the length of each piece of a line due north from (25, 0), and what stops it.
fn pieces(survey: Survey, length: F64) -> List<(F64, Reason?)> {
  line = straight(pose(25.0, 0.0, 0.0), length)
  of_lines(Router(survey), [line]).map(pass => { (pass.line.length, pass.why_uncovered(survey)) })
}

test "a pass that fits stays whole" { expect pieces(bay(), 400.0) == [(400.0, none)] }

test "the part of a pass that's out of range is cut off" {
  // A dive can go 2,000 m, and the pass starts 100 m from the quay.
  survey = Survey { ..bay(), battery: Battery { capacity: 25, reserve: 20 } }
  expect pieces(survey, 1600.0) == [(800.0, none), (800.0, :out_of_range)]
}

test "a pass that's 3,000 times the battery's range is cut up promptly" {
  // A dive can go 32 m, and the pass starts 1.6 m from the quay.
  quay = [site("quay", 25.0, -1.6)]
  survey = Survey {
    ..bay(),
    launch_points: quay,
    recovery_points: quay,
    sonar_width: 0.8,
    battery: Battery { capacity: 0.4, reserve: 20 },
    vehicle: Vehicle { ..bay().vehicle, still_water_radius: 0.16 },
  }

  expect pieces(survey, 96_000.0) == [(14.0, none), (96_000.0 - 14.0, :out_of_range)]
}

test "the current shortens the range" {
  // At 3 m/s out and 1 m/s back, the same battery goes 750 m each way.
  survey = Survey {
    ..bay(),
    battery: Battery { capacity: 25, reserve: 20 },
    vehicle: Vehicle { ..bay().vehicle, current: point(0.0, 1.0) },
  }

  expect pieces(survey, 1500.0) == [(562.5, none), (937.5, :out_of_range)]
}

// A nimble robot that makes 2 m/s for 1,000 seconds, and is launched where the line starts.
fn in_current(current: Point) -> Survey {
  quay = [site("quay", 25.0, 0.0)]
  Survey {
    ..bay(),
    launch_points: quay,
    recovery_points: quay,
    sonar_width: 10.0,
    battery: Battery { capacity: 25, reserve: 20 },
    vehicle: Vehicle { ..bay().vehicle, still_water_radius: 0.1, current },
  }
}

test "the near end of a pass is flown in a current that's almost as fast as the robot" {
  // At 3.9 m/s out and 0.1 m/s back, the battery goes 97.5 m each way.
  (length, reason) = pieces(in_current(point(0.0, 1.9)), 2000.0)[0]
  expect reason is none and 80.0 < length < 97.5
}

test "in any current, most of what's in range is flown" (speed: CurrentTenths, toward: Degrees) {
  current = direction_of(F64(toward)) * (F64(speed) / 10.0)
  ahead = (4.0 - current.x * current.x).sqrt()
  reach = 1000.0 / (1.0 / (ahead + current.y) + 1.0 / (ahead - current.y))
  (length, reason) = pieces(in_current(current), 3000.0)[0]
  expect reason is none and 0.85 * reach < length < reach
}

test "a pass that's longer than a battery is shared between launch points" {
  sites = [site("south", 25.0, 0.0), site("middle", 25.0, 1600.0), site("north", 25.0, 3200.0)]
  battery = Battery { capacity: 17, reserve: 0 }
  survey = Survey { ..bay(), launch_points: sites, recovery_points: sites, battery }
  cut = pieces(survey, 3200.0)
  expect cut.size > 1 and cut.all(piece => piece.1 is none)
  expect cut.sum(piece => piece.0).is_near(3200.0, 1e-6)
}

test "a pass down a blind alley is flown only as far as the robot can get out" {
  alley = [
    block(-100.0, 210.0, 20.0, 500.0),
    block(30.0, 210.0, 150.0, 500.0),
    block(-100.0, 450.0, 150.0, 500.0),
  ]

  expect pieces(bay(alley), 400.0) == [(175.0, none), (225.0, :no_route)]
}

// Returns the ends of what's kept of a pass due north from (25, 0) to (25, 400), and what stops it.
fn kept(survey: Survey, ends: [(F64, F64)]) -> List<(F64, F64, Reason?)> {
  router = Router(survey)
  whole = pass_along(router, pose(25.0, 0.0, 0.0), pose(25.0, 400.0, 0.0))
  trimmed(router, whole, ends.map(((low, high)) => Span { low, high })).map(pass => {
    (pass.line.start.at.y, pass.line.end.at.y, pass.why_uncovered(survey))
  })
}

test "a pass is kept whole if it can be flown and one of its pieces can't" {
  // The whole pass takes all of the battery, and each leg's energy is rounded up.
  survey = Survey {
    ..bay(),
    launch_points: [site("south", 25.0, 0.0)],
    recovery_points: [site("north", 25.0, 400.0)],
    battery: Battery { capacity: 5, reserve: 20 },
  }

  expect kept(survey, []) == []
  expect kept(survey, [(0.0, 50.0)]) == [(0.0, 50.0, none)]
  expect kept(survey, [(0.0, 50.0), (200.01, 250.0)]) == [(0.0, 400.0, none)]
}

test "a piece of a pass that can't be flown is flown if it can be, or else listed" {
  survey = Survey { ..bay(), battery: Battery { capacity: 5, reserve: 20 } }
  expect kept(survey, [(0.0, 50.0), (200.0, 250.0)])
    == [(0.0, 50.0, none), (200.0, 250.0, :out_of_range)]
}

// Returns the y at which the lead-in and the pass start and the pass ends, for each way to fly each
// piece of a line due north from (25, 0) to (25, 400).
fn runs(survey: Survey) -> List<List<(F64, F64, F64)>> {
  line = straight(pose(25.0, 0.0, 0.0), 400.0)
  of_lines(Router(survey), [line]).map(pass => {
    pass.sorties.map(
      each => (each.run.start().at.y, each.run.line.start.at.y, each.run.line.end.at.y)
    )
  })
}

test "a pass isn't flown from an end whose lead-in would come too near an area" {
  beside = Survey { ..bay([disk(30.0, -30.0, 4.0)]), lead_in: 60.0 }
  expect runs(beside) == [[(-60.0, 0.0, 400.0), (460.0, 400.0, 0.0)]]
  expect runs(Survey { ..beside, chart: Chart(beside.chart.zones, 1.0) }) == [[(460.0, 400.0, 0.0)]]

  // The lead-in may cross the area, start inside it, or leave no room to turn onto it.
  wall = block(-900.0, 450.0, 900.0, 500.0)
  expect runs(Survey { ..bay([wall]), lead_in: each(150.0, 75.0, 45.0) })[0].map(run => run.2)
    == [400.0]
}

test "a pass with no room for a lead-in at either end is cut, and its pieces are flown outward" {
  walls = [block(-100.0, -40.0, 150.0, -20.0), block(-100.0, 420.0, 150.0, 440.0)]
  expect runs(Survey { ..bay(walls), lead_in: 50.0 })
    == [[(400.0, 350.0, 0.0)], [(300.0, 350.0, 400.0)]]
  expect pieces(Survey { ..bay(walls), lead_in: 420.0 }, 400.0) == [(400.0, :no_route)]
}

test "a lead-in can put a pass out of range" {
  // A dive can go 1,200 m, and needs about 1,030 m without the lead-in.
  survey = Survey { ..bay(), battery: Battery { capacity: 15, reserve: 20 } }
  expect pieces(survey, 400.0) == [(400.0, none)]
  expect pieces(Survey { ..survey, lead_in: 1000.0 }, 400.0) == [(400.0, :out_of_range)]
}

type Width = Int where 10 <= it <= 1200
type LeadIn = Int where 20 <= it <= 205

test "between two walls, a half that can be flown is flown, whatever the sonar's width" (
  width: Width,
  lead_in: LeadIn,
) {
  // A lead-in of 205 m only fits from within 5 m of the middle.
  walls = [block(-100.0, -40.0, 150.0, -20.0), block(-100.0, 420.0, 150.0, 440.0)]
  survey = Survey { ..bay(walls), sonar_width: F64(width), lead_in: each(F64(lead_in), 205.0) }
  cut = pieces(survey, 400.0)
  expect cut.all(piece => piece.1 is none) and cut.sum(piece => piece.0).is_near(400.0, 1e-6)
}

type Offset = Int where -100 <= it <= 100
type Charge = Int where 3 <= it <= 15

// Returns a survey with the boat beside a line of 200 m, which a wide turn makes costly to get
// onto.
fn beside_line(east: Offset, north: Offset, lead_in: F64, capacity: Capacity) -> Survey {
  boat = [site("boat", 25.0 + F64(east), 100.0 + F64(north))]
  Survey {
    ..bay(),
    launch_points: boat,
    recovery_points: boat,
    lead_in,
    battery: Battery { capacity, reserve: 0 },
    vehicle: Vehicle { ..bay().vehicle, still_water_radius: 60.0 },
  }
}

test "no step is left uncovered that a dive could fly as part of a longer piece" (
  east: Offset,
  north: Offset,
  charge: Charge,
) {
  survey = beside_line(east, north, each(0.0, 30.0), WattHours.units(100 * charge))
  router = Router(survey)
  cut = of_lines(router, [straight(pose(25.0, 0.0, 0.0), 200.0)])
  uncovered = cut.filter(pass => not pass.is_flyable(survey)).map(pass => pass.line)
  marks = List.filled_by(9, step => pose(25.0, 25.0 * F64(step), 0.0))
  for index, start in marks {
    for end in marks[index + 1..] {
      if not pass_along(router, start, end).is_flyable(survey) { continue }
      expect uncovered.all(line => line.end.at.y <= start.at.y or end.at.y <= line.start.at.y)
    }
  }
}

test "a piece that's costly to turn onto is reached along its own line" {
  cut = pieces(beside_line(84, 0, 30.0, 7), 200.0)
  expect cut == [(25.0, none), (100.0, none), (50.0, none), (25.0, none)]
}
