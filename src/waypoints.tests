import ./plan
import ./routes { Router }
import ./samples { bay }

test "the waypoints are the launch and the end of each leg, in centimeters" {
  dive = plan.for_heading(bay(), Router(bay().chart, bay().vehicle), 0.0).schedule.dives[0]
  found = of_dive(bay().vehicle, dive)
  expect found[..4].map(each => (each.at.x, each.at.y, each.length))
    == [(2500, -10_000, 0), (2500, 0, 10_000), (2500, 40_000, 40_000), (3500, 41_000, 1571)]
  expect found[..4].map(each => each.way)
    == [:launch, :straight, :pass(0), :turn(:right, Spot { x: 3500, y: 40_000 })]
  expect found.last()?.at == found[0].at and found.last()?.joules == dive.joules()
}
