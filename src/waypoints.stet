// The waypoints of a dive, with the very numbers that are printed.
import ./chart { Chart, Zone }
import ./dives { Dive, Step }
import ./exact { Area, Spot, Turn }
import ./geometry { Point, bearing_of }
import ./legs { Side }
import ./vehicle { Vehicle }

// How the robot gets to a waypoint. A pass has its index, and a turn has its center.
pub type Way = launch | straight | lead_in | pass(Int) | turn(Side, Spot) | slight(Side)

// `length` is the leg's, in centimeters, and `joules` is the energy used since the launch.
pub data Waypoint { at: Spot, bearing: F64, length: Int, joules: Int, way: Way }

pub fn centimeters(meters: F64) -> Int {
  (meters * 100.0).round().to_int() else panic("the survey's ranges bound a distance")
}

pub fn spot_at(at: Point) -> Spot {
  claim if at.x.abs() <= 1e9 { (F64(result.x) - at.x * 100.0).abs() <= 0.501 }
  claim if at.y.abs() <= 1e9 { (F64(result.y) - at.y * 100.0).abs() <= 0.501 }

  Spot { x: centimeters(at.x), y: centimeters(at.y) }
}

// A turn of at most this many centimeters is slight. It's flown as a line and has no center, since
// rounding may join or swap its ends, and an arc between them would then be a whole circle.
const longest_slight = 10

fn way_of(step: Step) -> Way {
  if step.purpose is :pass(pass) { return :pass(pass) }
  if step.purpose is :lead_in { return :lead_in }
  circle = step.leg.circle else return :straight
  if centimeters(step.leg.length) <= longest_slight { return :slight(circle.side) }
  :turn(circle.side, spot_at(circle.center))
}

// Unless the length is 0, each pass starts from a waypoint that's reached by a lead-in that long.
pub spec fn has_lead_ins(route: [Waypoint], length: F64) -> Bool {
  every index, waypoint in route {
    if waypoint.way is :pass(_) and length != 0.0 {
      index > 0
        and route[index - 1].way is :lead_in
        and route[index - 1].length == centimeters(length)
    }
  }
}

// Returns the launch, and then the end of each leg of the track that's audited.
pub fn of_dive(vehicle: Vehicle, dive: Dive) -> List<Waypoint> {
  claim result.size == dive.legs().size + 1
  claim result[0].at == spot_at(dive.legs()[0].start.at) and result[0].joules == 0
  claim every index, leg in dive.legs() {
    result[index + 1].at == spot_at(leg.end.at)
      and result[index + 1].joules == result[index].joules + vehicle.joules(leg)
  }

  // The last waypoint shows all that was booked for the dive.
  claim every usable_joules: Int {
    if dive.is_priced(vehicle) and dive.fits(usable_joules) {
      result[result.size - 1].joules <= usable_joules
    }
  }

  claim every length: F64 {
    if dive.has_lead_ins(length) { has_lead_ins(result, length) }
  }

  steps = dive.steps()
  start = steps[0].leg.start
  var found: List<Waypoint> = [
    Waypoint {
      at: spot_at(start.at),
      bearing: bearing_of(start.course),
      length: 0,
      joules: 0,
      way: :launch,
    },
  ]

  for index, step in steps {
    invariant found.size == index + 1 and found[0].at == spot_at(start.at) and found[0].joules == 0
    invariant found[index].joules == dives.charged(vehicle, steps[..index])
    invariant every done in 0..index {
      found[done + 1].way == way_of(steps[done])
        and found[done + 1].length == centimeters(steps[done].leg.length)
    }

    invariant every done in 0..index {
      found[done + 1].at == spot_at(steps[done].leg.end.at)
        and found[done + 1].joules == found[done].joules + vehicle.joules(steps[done].leg)
    }

    found.push(Waypoint {
      at: spot_at(step.leg.end.at),
      bearing: bearing_of(step.leg.end.course),
      length: centimeters(step.leg.length),
      joules: found[index].joules + vehicle.joules(step.leg),
      way: way_of(step),
    })
  }

  found
}

// The area has these corners, to the nearest centimeter. It keeps off by all these meters, and a
// centimeter more, which is farther than rounding moves a corner.
spec fn covers_corners(area: Area, corners: [Point], meters: F64) -> Bool {
  F64(area.keep_off) >= meters * 100.0 + 0.999
    and area.corners.size == corners.size
    and every index, corner in corners { area.corners[index] == spot_at(corner) }
}

spec fn covers_zone(area: Area, zone: Zone, clearance: F64) -> Bool {
  match zone.shape {
    :polygon(polygon) => covers_corners(area, polygon.corners, clearance)
    :circle(disk) => covers_corners(area, [disk.center], disk.radius + clearance)
  }
}

pub spec fn covers(areas: [Area], chart: Chart) -> Bool {
  areas.size == chart.zones.size
    and every index, zone in chart.zones { covers_zone(areas[index], zone, chart.clearance) }
}

fn area_of(zone: Zone, clearance: F64) -> Area {
  claim covers_zone(result, zone, clearance)

  keep_off = ((zone.shape.rim() + clearance) * 100.0).ceil().to_int(0, 1_000_000_000)
    else panic("the survey's ranges bound a clearance")
  Area { corners: zone.shape.core().corners.map(corner => spot_at(corner)), keep_off: keep_off + 1 }
}

pub fn forbidden_areas(chart: Chart) -> List<Area> {
  claim covers(result, chart)

  chart.zones.map(zone => area_of(zone, chart.clearance))
}

spec fn leg_stays_out(areas: [Area], from: Spot, to: Waypoint) -> Bool {
  match to.way {
    :turn(:left, center) => Turn { center, from, to: to.at }.stays_out(areas)
    :turn(:right, center) => Turn { center, from: to.at, to: from }.stays_out(areas)
    else => exact.line_stays_out(areas, from, to.at)
  }
}

// No point on the way from any waypoint to the next is in a forbidden area.
pub spec fn stays_out(areas: [Area], route: [Waypoint]) -> Bool {
  every index in 1..route.size { leg_stays_out(areas, route[index - 1].at, route[index]) }
}

fn is_leg_clear(areas: [Area], from: Spot, to: Waypoint) -> Bool {
  claim if result { leg_stays_out(areas, from, to) }

  if to.way is :turn(side, center) {
    (first, last) = if side is :left { (from, to.at) } else { (to.at, from) }
    return Turn { center, from: first, to: last }.is_clear(areas)
  }

  exact.is_line_clear(areas, from, to.at)
}

pub fn is_clear(areas: [Area], route: [Waypoint]) -> Bool {
  claim if result { stays_out(areas, route) }

  for index in 1..route.size {
    if not is_leg_clear(areas, route[index - 1].at, route[index]) { return false }
  }

  true
}
