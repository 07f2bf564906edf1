import ./chart { Zone }
import ./samples { block, disk }

fn listed(zones: [Zone]) -> Text {
  found = crossings(zones.map(zone => zone.shape))
  found.map(at => "{at.x.round_to(6) + 0.0},{at.y.round_to(6) + 0.0}").sorted().join(" ")
}

test "the borders of polygons and circles cross at two points, or not at all" {
  square = block(0.0, 0.0, 10.0, 10.0)
  expect listed([square, block(7.0, 8.0, 20.0, 20.0)]) == "10,8 7,10"
  expect listed([square, disk(13.0, 5.0, 5.0)]) == "10,1 10,9"
  expect listed([disk(0.0, 0.0, 3.0), square]) == "0,3 3,0"
  expect listed([disk(0.0, 0.0, 13.0), disk(14.0, 0.0, 15.0)]) == "5,-12 5,12"
  expect listed([square, disk(5.0, 5.0, 1.0), disk(5.0, 5.0, 2.0), disk(30.0, 5.0, 2.0)]) == ""
}
