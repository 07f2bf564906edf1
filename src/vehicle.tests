import ./geometry { direction_of }
import ./legs { Pose, Side, straight }
import ./samples { CurrentTenths, Degrees }

fn robot(current: Point) -> Vehicle {
  Vehicle { speed: 2.0, power: 100.0, still_water_radius: 10.0, current }
}

fn kilometer(course: Point) -> Leg { straight(Pose { at: point(0.0, 0.0), course }, 1000.0) }

test "a current helps, hinders or has to be steered into" {
  expect robot(point(0.0, 0.0)).joules(kilometer(point(1.0, 0.0))) == 50_000
  expect robot(point(0.5, 0.0)).joules(kilometer(point(1.0, 0.0))) == 40_000
  expect robot(point(0.5, 0.0)).joules(kilometer(point(-1.0, 0.0))) == 66_667
  expect robot(point(1.2, 0.0)).seconds(kilometer(point(0.0, 1.0))).is_near(625.0, 1e-9)
}

test "the reserve is held back" {
  expect Battery { capacity: 100, reserve: 20 }.usable_joules() == 288_000
  expect Battery { capacity: 0.01, reserve: 12.5 }.usable_joules() == 31
}

test "an arc is never charged less than the many short lines along it" (
  from: Degrees,
  to: Degrees,
  side: Side,
  strength: CurrentTenths,
) {
  vehicle = robot(direction_of(37.0) * (F64(strength) / 10.0))
  circle = Circle { center: point(0.0, 0.0), radius: 50.0, side }
  arc = circle.arc(direction_of(F64(from)), direction_of(F64(to)))
  piece = arc.length / 2000.0
  var walked = 0.0
  for step in 0..2000 {
    walked += vehicle.seconds(straight(arc.pose_after(piece * (F64(step) + 0.5)), piece))
  }

  expect walked - 1e-9 <= vehicle.seconds(arc) <= walked * 1.1 + 1e-9
  expect vehicle.least_joules(arc.start.at, arc.end.at) <= vehicle.joules(arc)
}

test "on the widened circle, the nose never swings faster than in still water" (
  strength: CurrentTenths,
) {
  current = point(F64(strength) / 10.0, 0.0)
  vehicle = robot(current)
  circle = Circle { center: point(0.0, 0.0), radius: vehicle.turn_radius(), side: :right }
  for bearing in 0..360 {
    arc = circle.arc(direction_of(F64(bearing)), direction_of(F64(bearing + 1)))
    noses = [arc.start, arc.end].map(pose => {
      pose.course / vehicle.seconds(straight(pose, 1.0)) - current
    })

    swing = noses[1].cross(noses[0]).atan2(noses[1].dot(noses[0]))
    expect swing / vehicle.seconds(arc) <= 2.0 / 10.0 + 1e-9
  }
}
