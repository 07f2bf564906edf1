import math { pi }
import ./samples { pose }

// These are coarse, so that circles often coincide or just touch.
type Tens = Int where -5 <= it <= 5
type Eighths = Int where 0 <= it < 8

// Flies the track by its lengths and turns alone, and returns where that ends.
fn fly(start: Pose, track: Track) -> Pose {
  var now = start
  for leg in track.legs {
    expect distance(now.at, leg.start.at) < 1e-4 and distance(now.course, leg.start.course) < 1e-4
    circle = leg.circle.map(each => now.turning_circle(each.side, 10.0))
    now = Leg { ..leg, start: now, circle }.pose_after(leg.length)
  }

  now
}

test "the shortest way is a line, a half circle or a keyhole, as the passes get closer" {
  from = pose(0.0, 0.0, 0.0)
  expect between(from, from, 10.0)[0].legs.is_empty()
  expect between(from, pose(0.0, 70.0, 0.0), 10.0)[0].legs.size == 1
  expect between(from, pose(50.0, 0.0, 180.0), 10.0)[0].length().is_near(30.0 + 10.0 * pi, 1e-9)
  expect between(from, pose(0.0, 0.0, 180.0), 10.0)[0].length().is_near(70.0 * pi / 3.0, 1e-9)
}

test "every track gets there smoothly, also at map coordinates" (
  x: Tens,
  y: Tens,
  leaving: Eighths,
  arriving: Eighths,
  is_far_north: Bool,
) {
  north = if is_far_north { 6_700_000.0 } else { 0.0 }
  from = pose(0.0, north, 45.0 * F64(leaving))
  to = pose(10.0 * F64(x), north + 10.0 * F64(y), 45.0 * F64(arriving))
  expect between(from, to, 10.0).size >= 2
  for track in between(from, to, 10.0) + loops_between(from, to, 10.0) {
    end = fly(from, track)
    expect distance(end.at, to.at) < 1e-4 and distance(end.course, to.course) < 1e-4
  }

  expect to_point(from, to.at, 10.0).size >= 1
  for track in to_point(from, to.at, 10.0) + loops_to_point(from, to.at, 10.0) {
    expect distance(fly(from, track).at, to.at) < 1e-4
  }

  for track in from_point(from.at, to, 10.0) + loops_from_point(from.at, to, 10.0) {
    first = track.legs.first() else continue
    end = fly(Pose { at: from.at, course: first.start.course }, track)
    expect distance(end.at, to.at) < 1e-4 and distance(end.course, to.course) < 1e-4
  }
}
