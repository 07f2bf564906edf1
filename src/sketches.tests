// Surveys as an operator writes them, for the tests that run the whole command.
//
// These records spell out the fields for themselves, and hold any number, so that they check the
// reader in survey.stet and can be what it refuses.
import json

pub type Position = (F64, F64)

pub data Site { name: Text, at: Position }

pub data Area {
  name: Text,
  outline: List<Position>? = none,
  center: Position? = none,
  radius_m: F64? = none,
}

pub data Current { speed_mps: F64, toward_deg: F64 }
pub data Sonar { width_m: F64, lead_in_m: F64? = none }
pub data Stretch { from: Position, to: Position, width_m: F64 }

// In still water this robot takes a watt-hour for 100 m.
pub data Robot {
  speed_mps: F64 = 2.0,
  turn_radius_m: F64 = 10.0,
  power_w: F64 = 72.0,
  battery_wh: F64 = 20.0,
  reserve_percent: F64 = 20.0,
}

// The defaults are for a box that takes one pass going north, in line with the quay. A field that's
// none is left out of the JSON.
pub data Sketch is json.Json {
  outline: List<Position> = box(0.0, 0.0, 50.0, 100.0),
  avoid: List<Area>? = none,
  clearance_m: F64? = none,
  launch_points: List<Site> = [site("quay", 25.0, -100.0)],
  recovery_points: List<Site>? = none,
  current: Current? = none,
  sonar: Sonar = Sonar { width_m: 50.0 },
  robot: Robot = Robot {},
  flown: List<Stretch>? = none,
}

// Starts a sketch from a survey that's in a file.
pub fn Sketch.of(file: Str) -> Sketch {
  json.decode_strict<Sketch>(file) catch e { panic("a sketch can't hold this survey: {e}") }
}

pub fn box(west: F64, south: F64, east: F64, north: F64) -> List<Position> {
  [(west, south), (east, south), (east, north), (west, north)]
}

pub fn outlined(name: Str, outline: [Position]) -> Area { Area { name, outline: copy outline } }

pub fn circle(name: Str, east: F64, north: F64, radius: F64) -> Area {
  Area { name, center: (east, north), radius_m: radius }
}

pub fn site(name: Str, east: F64, north: F64) -> Site { Site { name, at: (east, north) } }

pub fn stretch(from: Position, to: Position, width: F64) -> Stretch {
  Stretch { from, to, width_m: width }
}
