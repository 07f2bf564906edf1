import math { pi }
import ./coverage
import ./geometry { point }
import ./samples { bay, block, disk, outlined, polygon }

test "open water is one patch" { expect as_patches(bay()) == [bay().outline] }

test "forbidden ground is left out once, where areas overlap each other or the outline" {
  zones = [block(-50.0, 0.0, 50.0, 100.0), block(25.0, 50.0, 75.0, 150.0), disk(200.0, 300.0, 50.0)]
  expect patches.area(as_patches(bay(zones))).is_near(80_000.0 - 8750.0 - 1250.0 * pi, 0.1)
  expect as_patches(bay([disk(100.0, 200.0, 300.0)])).is_empty()
}

type Mark = Int where 0 <= it <= 8

test "the patches hold the ground that's measured along lines" (areas: [(Mark, Mark, Bool); 4]) {
  zones = areas.map(((column, row, is_round)) => {
    (x, y) = (25.0 * F64(column), 50.0 * F64(row))
    arrow = polygon([(x, y), (x + 50.0, y - 50.0), (x, y + 100.0), (x - 50.0, y - 50.0)])
    if is_round { disk(x, y, 25.0) } else { outlined("arrow", arrow) }
  })

  outline = polygon([(0.0, 0.0), (300.0, 20.0), (120.0, 150.0), (310.0, 400.0), (-40.0, 330.0)])
  survey = Survey { ..bay(zones), outline }
  found = as_patches(survey)
  expect patches.area(found).is_near(coverage.measure(survey, 0.0, []).ground, 30.0)
  for spot in 0..100 {
    at = point(30.0 * F64(spot % 10) + 0.37, 40.0 * F64(spot / 10) + 0.71)
    is_ground = outline.contains(at) and zones.all(zone => zone.shape.distance_to(at) > 0.0)
    expect found.count(patch => patch.contains(at)) == if is_ground { 1 } else { 0 }
  }
}
