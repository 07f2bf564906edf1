import ./chart { Chart, Zone }
import ./geometry { distance, point }
import ./samples { Degrees, bay, block, disk, pose }

type Radius = Int where 1 <= it <= 40

fn router(zones: [Zone], radius: F64 = 10.0) -> Router {
  vehicle = Vehicle { ..bay().vehicle, still_water_radius: radius }
  Router(Survey { ..bay(), chart: Chart(zones, 2.0), vehicle })
}

fn length(route: Route?) -> F64 {
  (route else panic("there's no route")).legs.sum(leg => leg.length)
}

test "in open water the route is direct, and has to be within the limit" {
  (from, to) = ([Place.site(point(0.0, 0.0))], [Place.pose(pose(0.0, 100.0, 0.0))])
  expect router([]).find(from, to, 3601)?.legs.size == 1
  expect router([]).find(from, to, 3599) is none
}

test "a detour is joined up, keeps its clearance and adds up" (
  leaving: Degrees,
  arriving: Degrees,
  radius: Radius,
) {
  zones = [block(-150.0, 100.0, 120.0, 130.0), disk(130.0, 140.0, 40.0)]
  (from, to) = (pose(0.0, 0.0, F64(leaving)), pose(20.0, 270.0, F64(arriving)))
  route = router(zones, F64(radius)).find([:pose(from)], [:pose(to)]) else panic("there's no route")
  expect length(route) < 750.0
  expect route.joules == route.legs.sum(leg => bay().vehicle.joules(leg))
  var now = from
  for leg in route.legs {
    expect distance(now.at, leg.start.at) < 1e-4 and distance(now.course, leg.start.course) < 1e-4
    for step in 0..=40 {
      at = leg.pose_after(leg.length * F64(step) / 40.0).at
      expect zones.all(zone => zone.shape.distance_to(at) > 2.0)
    }

    now = leg.end
  }

  expect distance(now.at, to.at) < 1e-4 and distance(now.course, to.course) < 1e-4
}

test "a channel that's too narrow to turn in is still a way through" {
  banks = [block(-2000.0, 100.0, 0.0, 400.0), block(6.0, 100.0, 2000.0, 400.0)]
  route = router(banks, 30.0).find([:site(point(-200.0, 0.0))], [:pose(pose(200.0, 500.0, 90.0))])
  expect length(route) < 800.0
}

test "there's a way between a large round area and the shore" {
  // The water on each side of the area is 40 m wide, and the robot turns in 5 m.
  fjord = [
    block(-1500.0, 540.0, 1700.0, 700.0),
    block(-1500.0, -700.0, 1700.0, -540.0),
    block(1500.0, -700.0, 1700.0, 700.0),
    disk(0.0, 0.0, 500.0),
  ]

  route = router(fjord, 5.0).find([:site(point(-1000.0, 0.0))], [:pose(pose(1000.0, 0.0, 90.0))])
  expect length(route) < 2400.0
}

test "the way home is to the site that's nearest by water" {
  sites = [Place.site(point(0.0, 140.0)), :site(point(0.0, -300.0))]
  from = [Place.pose(pose(0.0, 0.0, 180.0))]
  expect length(router([block(-900.0, 100.0, 900.0, 120.0)]).find(from, sites)).is_near(300.0, 1e-6)
  expect length(router([block(-20.0, 100.0, 20.0, 120.0)]).find(from, sites)) < 250.0
}

test "there's no route into a walled pool" {
  walls = [
    block(0.0, 0.0, 200.0, 10.0),
    block(0.0, 190.0, 200.0, 200.0),
    block(0.0, 0.0, 10.0, 200.0),
    block(190.0, 0.0, 200.0, 200.0),
  ]

  expect router(walls).find([:site(point(-50.0, 0.0))], [:pose(pose(100.0, 100.0, 0.0))]) is none
}

type Gap = Int where 3 <= it <= 30

test "a pose beside a wall is only cut off if the search would find no way to it" (
  gap: Gap,
  arriving: Degrees,
  is_across: Bool,
) {
  walled = router([block(-300.0, -20.0, 300.0, 0.0)])
  sites = [Place.site(point(40.0, if is_across { -100.0 } else { 100.0 }))]
  goal = pose(0.0, F64(gap), F64(arriving))
  if walled.is_cut_off(goal, sites) { expect walled.find(sites, [:pose(goal)]) is none }
}

test "a pose with its back to a wall is cut off, unless a site is in between" {
  walled = router([block(-300.0, -20.0, 300.0, 0.0)])
  goal = pose(0.0, 8.0, 0.0)
  expect walled.is_cut_off(goal, [:site(point(0.0, 100.0))])
  expect not walled.is_cut_off(goal, [:site(point(0.0, each(4.0, 8.0)))])
}
