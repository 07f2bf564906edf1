// Reads the operator's description of a survey, and refuses one that makes no sense.
import json { Json }
import ./chart { Chart, Zone }
import ./geometry { Point, Polygon, Segment, direction_of, point }
import ./shapes { Disk, Shape }
import ./vehicle { Battery, Capacity, Reserve, Vehicle }

pub data Site { name: Text, at: Point }

// A straight line that the sonar has already recorded. Its ends are different.
pub data Stretch { line: Segment, width: F64 }

// `spacing` is the distance between passes, which is the sonar's width less the overlap. `lead_in`
// is the length of the straight leg before each pass, or 0 if there's none.
pub data Survey {
  outline: Polygon,
  chart: Chart,
  launch_points: List<Site>,
  recovery_points: List<Site>,
  sonar_width: F64,
  spacing: F64,
  lead_in: F64 = 0.0,
  vehicle: Vehicle,
  battery: Battery,
  flown: List<Stretch> = [],
}

pub data Invalid { message: Text }

// These ranges are far wider than any fjord or robot. They keep the arithmetic good to well under a
// centimeter, and every energy within an Int.
type Coordinate = F64 where -2e7 <= it <= 2e7, "must be within 20,000,000 m of 0"
type Length = F64 where 0.1 <= it <= 1e5, "must be 0.1 to 100,000"
type Clearance = F64 where 0.0 <= it <= 1e5, "must be 0 to 100,000"
type Speed = F64 where 0.0 <= it <= 100.0, "must be 0 to 100"
type Power = F64 where 0.1 <= it <= 1e6, "must be 0.1 to 1,000,000"
type Overlap = F64 where 0.0 <= it <= 99.0, "must be 0 to 99"
type LeadIn = F64 where it == 0.0 or 1.0 <= it <= 1000.0, "must be 0, or 1 to 1,000"
pub type Bearing = F64 where 0.0 <= it <= 360.0, "must be 0 to 360"
const least_headway = 0.01

type Name = Text where is_name(it), "must be one line of text, and not blank"
type Position = (Coordinate, Coordinate)

fn is_name(text: Str) -> Bool {
  not text.is_blank() and not text.char_list().any(char => char.is_unsafe_to_print())
}

data SiteEntry { name: Name, at: Position }
data ZoneEntry { name: Name, outline: List<Position>?, center: Position?, radius_m: Length? }
data CurrentEntry { speed_mps: Speed, toward_deg: Bearing }
data SonarEntry { width_m: Length, overlap_percent: Overlap = 0.0, lead_in_m: LeadIn = 0.0 }
data StretchEntry { from: Position, to: Position, width_m: Length }

data RobotEntry {
  speed_mps: Speed,
  turn_radius_m: Length,
  power_w: Power,
  battery_wh: Capacity,
  reserve_percent: Reserve,
}

data SurveyFile is Json {
  outline: List<Position>,
  avoid: List<ZoneEntry> = [],
  clearance_m: Clearance = 0.0,
  launch_points: List<SiteEntry>,
  recovery_points: List<SiteEntry>?,
  current: CurrentEntry = CurrentEntry { speed_mps: 0.0, toward_deg: 0.0 },
  sonar: SonarEntry,
  robot: RobotEntry,
  flown: List<StretchEntry> = [],
}

// Distances are compared in whole ticks, or a float's rounding would decide those that are right at
// the limit. Any Coordinate keeps eight decimal places as they were written.
const ticks_per_meter = 100_000_000

fn ticks(coordinate: Coordinate) -> Int {
  claim never panics
  claim (F64(result) - coordinate * 1e8).abs() <= 2.0

  (coordinate * F64(ticks_per_meter)).round().to_int() else panic("a coordinate has a range")
}

spec fn is_within_100_km(at: Position, first: Position) -> Bool {
  (east, north) = (ticks(at.0) - ticks(first.0), ticks(at.1) - ticks(first.1))
  east * east + north * north <= 10_000_000_000_000 * 10_000_000_000_000
}

// Every position that the operator wrote is within 100 km of the outline's first corner.
spec fn SurveyFile.is_within_limit(self) -> Bool {
  first = @outline.first() else return true
  (every at in @outline { is_within_100_km(at, first) })
    and (every zone in @avoid {
      (if zone.outline is some(outline) {
        every at in outline { is_within_100_km(at, first) }
      }) and (if zone.center is some(at) { is_within_100_km(at, first) })
    })
    and (every site in @launch_points { is_within_100_km(site.at, first) })
    and (every stretch in @flown {
      is_within_100_km(stretch.from, first) and is_within_100_km(stretch.to, first)
    })
    and if @recovery_points is some(sites) {
      every site in sites { is_within_100_km(site.at, first) }
    }
}

// A position that's farther than this from the outline's first corner is taken for a slip.
const limit_km = 100

// Rounding first keeps a tiny negative number from showing as -0.00.
fn describe(at: Position) -> Text {
  "({at.0.round_to(2).to_fixed(2)}, {at.1.round_to(2).to_fixed(2)})"
}

fn check_distance(what: Str, at: Position, first: Position) {
  claim succeeds == is_within_100_km(at, first)

  (east, north) = (i128(ticks(at.0) - ticks(first.0)), i128(ticks(at.1) - ticks(first.1)))
  limit = i128(limit_km * 1000 * ticks_per_meter)
  if east * east + north * north > limit * limit {
    fail Invalid {
      message: "{what} has a position, {describe(at)}, more than {limit_km} km from "
        + "the outline's first corner, {describe(first)}",
    }
  }
}

fn check_distances(file: SurveyFile) {
  claim succeeds == file.is_within_limit()

  first = file.outline.first() else return
  for at in file.outline { check_distance("the outline", at, first) }
  for zone in file.avoid {
    what = "the area \"{zone.name}\""
    if zone.outline is some(outline) {
      for at in outline { check_distance(what, at, first) }
    }

    if zone.center is some(at) { check_distance(what, at, first) }
  }

  for site in file.launch_points {
    check_distance("the launch point \"{site.name}\"", site.at, first)
  }

  if file.recovery_points is some(sites) {
    for site in sites {
      check_distance("the recovery point \"{site.name}\"", site.at, first)
    }
  }

  for index, stretch in file.flown {
    what = "flown stretch {index + 1}"
    check_distance(what, stretch.from, first)
    check_distance(what, stretch.to, first)
  }
}

// The corners come back counterclockwise, with no repeats.
fn read_polygon(what: Str, positions: [Position]) -> Polygon {
  claim if succeeds {
    every at in positions { result.corners.has(point(at.0, at.1)) }
  }

  var corners = List<Point>()
  for (x, y) in positions {
    if corners.last() != point(x, y) { corners.push(point(x, y)) }
  }

  if corners.size > 1 and corners.first() == corners.last() { corners.truncate(corners.size - 1) }
  if corners.size < 3 {
    fail Invalid { message: "{what} needs at least three different corners" }
  }

  polygon = Polygon { corners }
  if polygon.signed_area().abs() < 0.01 and (corners.size == 3 or polygon.is_simple()) {
    fail Invalid { message: "{what} has no area (positions are in meters, not degrees)" }
  }

  if not polygon.is_simple() { fail Invalid { message: "{what} crosses or touches itself" } }
  if polygon.signed_area() > 0.0 { polygon } else { Polygon { corners: corners.reversed() } }
}

// The zone has the kind of shape that was written for it, with every position and the whole radius.
spec fn ZoneEntry.is_kept_in(self, zone: Zone) -> Bool {
  match zone.shape {
    :polygon(polygon) => @center is none
      and @radius_m is none
      and @outline is some(outline)
      and every at in outline { polygon.corners.has(point(at.0, at.1)) }
    :circle(disk) => @outline is none
      and @center is some(at)
      and disk.center == point(at.0, at.1)
      and @radius_m == disk.radius
  }
}

spec fn SurveyFile.is_charted_in(self, chart: Chart) -> Bool {
  chart.clearance == @clearance_m
    and chart.zones.size == @avoid.size
    and every index, entry in @avoid { entry.is_kept_in(chart.zones[index]) }
}

fn read_zone(entry: ZoneEntry) -> Zone {
  claim if succeeds { entry.is_kept_in(result) }

  what = "the area \"{entry.name}\""
  shape: Shape = match (entry.outline, entry.center, entry.radius_m) {
    (some(outline), none, none) => :polygon(read_polygon(what, outline))
    (none, some((x, y)), some(radius)) => :circle(Disk { center: point(x, y), radius })
    else => fail Invalid { message: "{what} needs either an outline, or a center and a radius_m" }
  }

  Zone { name: entry.name, shape }
}

fn read_sites(kind: Str, entries: [SiteEntry], chart: Chart) -> List<Site> {
  if entries.is_empty() {
    fail Invalid { message: "there has to be at least one {kind}" }
  }

  var sites = List<Site>()
  for entry in entries {
    site = Site { name: entry.name, at: point(entry.at.0, entry.at.1) }
    if sites.any(other => other.name == site.name) {
      fail Invalid { message: "two {kind}s are named \"{site.name}\"" }
    }

    if chart.zone_near(site.at) is some(zone) {
      fail Invalid { message: "the {kind} \"{site.name}\" is in or too near \"{zone.name}\"" }
    }

    sites.push(site)
  }

  sites
}

// Each stretch has the ends and the width that were written for it, and there are no others.
spec fn are_read_as(entries: [StretchEntry], stretches: [Stretch]) -> Bool {
  stretches.size == entries.size and every index, entry in entries {
    stretch = stretches[index]
    stretch.line.from == point(entry.from.0, entry.from.1)
      and stretch.line.to == point(entry.to.0, entry.to.1)
      and stretch.width == entry.width_m
  }
}

fn read_stretches(entries: [StretchEntry]) -> List<Stretch> {
  claim succeeds == every entry in entries { entry.from != entry.to }
  claim if succeeds { are_read_as(entries, result) }

  var stretches = List<Stretch>()
  for index, entry in entries {
    line = Segment { from: point(entry.from.0, entry.from.1), to: point(entry.to.0, entry.to.1) }
    if line.from == line.to {
      fail Invalid { message: "flown stretch {index + 1} has no length" }
    }

    stretches.push(Stretch { line, width: entry.width_m })
  }

  stretches
}

fn read_vehicle(robot: RobotEntry, current: CurrentEntry) -> Vehicle {
  tested claim if succeeds { result.is_in_range() }

  if robot.speed_mps - current.speed_mps < least_headway - 1e-9 {
    fail Invalid {
      message: "the robot has to be at least {least_headway} m/s faster than the current",
    }
  }

  Vehicle {
    speed: robot.speed_mps,
    power: robot.power_w,
    still_water_radius: robot.turn_radius_m,
    current: direction_of(current.toward_deg) * current.speed_mps,
  }
}

fn decode(source: [u8]) -> SurveyFile {
  json.decode_strict<SurveyFile>(source, accepts_non_finite: false) catch e {
    fail Invalid { message: "{e}" }
  }
}

pub fn parse(source: [u8]) -> Survey {
  claim if succeeds { decode(source).is_within_limit() }
  claim if succeeds { decode(source).is_charted_in(result.chart) }
  claim if succeeds { are_read_as(decode(source).flown, result.flown) }
  claim if succeeds { result.lead_in == decode(source).sonar.lead_in_m }
  claim if succeeds { result.lead_in == 0.0 or 1.0 <= result.lead_in <= 1000.0 }

  file = decode(source)
  check_distances(file)
  chart = Chart(file.avoid.map(entry => read_zone(entry)), file.clearance_m)
  launch_points = read_sites("launch point", file.launch_points, chart)
  recovery_points = match file.recovery_points {
    some(entries) => read_sites("recovery point", entries, chart)
    none => launch_points
  }

  Survey {
    outline: read_polygon("the outline", file.outline),
    chart,
    launch_points,
    recovery_points,
    sonar_width: file.sonar.width_m,
    spacing: file.sonar.width_m * (1.0 - file.sonar.overlap_percent / 100.0),
    lead_in: file.sonar.lead_in_m,
    vehicle: read_vehicle(file.robot, file.current),
    battery: Battery { capacity: file.robot.battery_wh, reserve: file.robot.reserve_percent },
    flown: read_stretches(file.flown),
  }
}
