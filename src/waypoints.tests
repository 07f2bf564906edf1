import ./chart { Zone }
import ./geometry { direction_of, point }
import ./legs { Circle, Leg }
import ./plan
import ./routes { Router }
import ./samples { Degrees, bay, block, disk }
import ./survey { Survey }

test "the waypoints are the launch and the end of each leg, in centimeters" {
  dive = plan.for_heading(Router(bay()), 0.0).schedule.dives[0]
  found = of_dive(bay().vehicle, dive)
  expect found[..4].map(each => (each.at.x, each.at.y, each.length))
    == [(2500, -10_000, 0), (2500, 0, 10_000), (2500, 40_000, 40_000), (3500, 41_000, 1571)]
  expect found[..4].map(each => each.way)
    == [:launch, :straight, :pass(0), :turn(:right, Spot { x: 3500, y: 40_000 })]
  expect found.last()?.at == found[0].at and found.last()?.joules == dive.joules()
}

test "a zone is noticed on a pass, in a turn, on the way home and all around" {
  dive = plan.for_heading(Router(bay()), 0.0).schedule.dives[0]
  route = of_dive(bay().vehicle, dive)
  for zone in [
    disk(75.0, 200.0, 1.0),
    disk(27.9, 407.1, 0.5),
    disk(100.0, -56.0, 5.0),
    block(-900.0, -900.0, 900.0, 900.0),
  ] {
    expect not is_clear(forbidden_areas(Chart([zone], 0.0)), route)
  }

  // The second of these is on the first turn's circle, but not in its sweep.
  beside = [disk(50.0, 200.0, 20.0), disk(35.0, 390.0, 1.0)]
  expect is_clear(forbidden_areas(Chart(beside, 4.9)), route)
  expect not is_clear(forbidden_areas(Chart(beside, 5.0)), route)
}

test "a zone is noticed on a lead-in" {
  survey = Survey { ..bay(), lead_in: 30.0 }
  dive = plan.for_heading(Router(survey), 0.0).schedule.dives[0]
  route = of_dive(survey.vehicle, dive)
  expect not is_clear(forbidden_areas(Chart([disk(75.0, 415.0, 1.0)], 0.0)), route)
  expect is_clear(forbidden_areas(Chart([disk(77.0, 415.0, 1.0)], 0.0)), route)
}

type Scale = Int where -1 <= it <= 2

// Whether the exact check accepts an arc, once it's rounded as it would be printed.
fn accepts(arc: Leg, chart: Chart) -> Bool {
  end = Waypoint {
    at: spot_at(arc.end.at),
    bearing: 0.0,
    length: centimeters(arc.length),
    joules: 0,
    way: way_of(Step { leg: arc }),
  }

  is_leg_clear(forbidden_areas(chart), spot_at(arc.start.at), end)
}

// The claims only say that a turn that's accepted is clear. This shows that rounding doesn't get
// one of the planner's refused, and that the claims are about the same arc as the planner's.
fn expect_margin_decides(radius: F64, side: Side, from: F64, to: F64, zone_offset: Point) {
  circle = Circle { center: point(297_000.004, 6_700_000.006), radius, side }
  arc = circle.arc(direction_of(from), direction_of(to))
  at = circle.center + zone_offset * radius
  zones: List<Zone> = [disk(at.x, at.y, 0.0)]
  gap = arc.distance_to(at)
  if gap >= chart.margin { expect accepts(arc, Chart(zones, gap - chart.margin)) }
  expect not accepts(arc, Chart(zones, gap + 0.03))
}

test "a turn is accepted with the planner's margin, and refused within the clearance" (
  from: Degrees,
  sweep: Degrees,
  hair: Degrees,
  side: Side,
  scale: Scale,
  toward: Degrees,
  reach: Degrees,
) {
  to = F64(from + sweep) + (F64(hair) - 180.0) * 1e-4
  offset = direction_of(F64(toward)) * (F64(reach) / 150.0)
  expect_margin_decides(1.003 * 10.0.powi(scale), side, F64(from), to, offset)
}

test "so is a turn of the widest radius" {
  offset = direction_of(each(10.0, 200.0)) * each(0.9, 1.0, 1.1)
  expect_margin_decides(400_000.0, each(Side.all), 5.0, each(5.0, 5.00001, 130.0), offset)
}
