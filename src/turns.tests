import math { pi }
import ./samples { pose }

// These are coarse, so that circles often coincide or just touch.
type Tens = Int where -5 <= it <= 5
type Eighths = Int where 0 <= it < 8

// Flies the track by its lengths and turns alone, and returns where that ends.
fn fly(start: Pose, track: Track) -> Pose {
  var now = start
  for leg in track.legs {
    expect distance(now.at, leg.start.at) < 1e-4 and distance(now.course, leg.start.course) < 1e-4
    circle = leg.circle.map(each => now.turning_circle(each.side, 10.0))
    now = Leg { ..leg, start: now, circle }.pose_after(leg.length)
  }

  now
}

fn shortest(from: Pose, to: Pose) -> Track { tracks(:pose(from), :pose(to), 10.0, :plain)[0] }

fn every_track(from: Place, to: Place) -> List<Track> {
  Style.all.flat_map(style => tracks(from, to, 10.0, style))
}

test "the shortest way is a line, a half circle or a keyhole, as the passes get closer" {
  from = pose(0.0, 0.0, 0.0)
  expect shortest(from, from).legs.is_empty()
  expect shortest(from, pose(0.0, 70.0, 0.0)).legs.size == 1
  expect shortest(from, pose(50.0, 0.0, 180.0)).length().is_near(30.0 + 10.0 * pi, 1e-9)
  expect shortest(from, pose(0.0, 0.0, 180.0)).length().is_near(70.0 * pi / 3.0, 1e-9)
}

test "every track gets there smoothly, also at map coordinates" (
  x: Tens,
  y: Tens,
  leaving: Eighths,
  arriving: Eighths,
  is_far_north: Bool,
) {
  north = if is_far_north { 6_700_000.0 } else { 0.0 }
  from = pose(0.0, north, 45.0 * F64(leaving))
  to = pose(10.0 * F64(x), north + 10.0 * F64(y), 45.0 * F64(arriving))
  expect tracks(:pose(from), :pose(to), 10.0, :plain).size >= 2
  for track in every_track(:pose(from), :pose(to)) {
    end = fly(from, track)
    expect distance(end.at, to.at) < 1e-4 and distance(end.course, to.course) < 1e-4
  }

  expect tracks(:pose(from), :site(to.at), 10.0, :plain).size >= 1
  for track in every_track(:pose(from), :site(to.at)) {
    expect distance(fly(from, track).at, to.at) < 1e-4
  }

  for track in every_track(:site(from.at), :pose(to)) {
    first = track.legs.first() else continue
    end = fly(Pose { at: from.at, course: first.start.course }, track)
    expect distance(end.at, to.at) < 1e-4 and distance(end.course, to.course) < 1e-4
  }
}
