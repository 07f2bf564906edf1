import ./chart { Zone }
import ./geometry { Polygon, direction_of, point }
import ./samples { Degrees, disk, outlined, polygon, rectangle }

fn is_closed(zones: [Zone], clearance: F64, inside: Point) -> Bool {
  Basins(Chart(zones, clearance)).separate([point(-500.0, 0.0)], [inside])
}

test "a cove is closed just when the berths meet across its mouth" {
  outer = [
    (52.0, 100.0),
    (52.0, 90.0),
    (90.0, 90.0),
    (50.0, 10.0),
    (10.0, 90.0),
    (48.0, 90.0),
    (48.0, 100.0),
    (0.0, 100.0),
    (0.0, 0.0),
    (100.0, 0.0),
    (100.0, 100.0),
  ]
  cove = [outlined("cove", polygon(outer))]
  expect not is_closed(cove, each(0.0, 1.899, 1.9), point(50.0, 60.0))
  expect is_closed(cove, each(1.901, 15.0), point(50.0, 60.0))
}

test "a round area closes the head of a bay by touching both its sides" {
  corners = [(0.0, -9.0), (90.0, 100.0), (75.0, 100.0), (0.0, 0.0), (-75.0, 100.0), (-90.0, 100.0)]
  shore = outlined("shore", polygon(corners))
  expect not is_closed([shore, disk(0.0, 50.0, 29.79)], 0.0, point(0.0, 5.0))
  expect is_closed([shore, disk(0.0, 50.0, 29.81)], 0.0, point(0.0, 5.0))
}

const rooms_across = 4

// Returns what stands on one side of a room, and whether that shuts it with a clearance of 1 m.
fn partition(from: Point, along: Point, kind: Int) -> (List<Zone>, Bool) {
  match kind {
    0 => ([], false)
    1 => ([bar(from, along, 0.0, 49.0), bar(from, along, 51.21, 100.0)], false)
    2 => ([bar(from, along, 0.0, 49.0), bar(from, along, 51.19, 100.0)], true)
    3 => ([bar(from, along, 0.0, 100.0)], true)
    4 => ([bar(from, along, -5.0, 105.0)], true)
    else => {
      buoys = List.filled_by(11, step => from + along * (10.0 * F64(step)))
      (buoys.map(at => disk(at.x, at.y, 4.0)), true)
    }
  }
}

fn bar(from: Point, along: Point, start: F64, end: F64) -> Zone {
  corners = rectangle(start, -1.0, end, 1.0).corners.map(at => from + at.rotate(along))
  outlined("bar", Polygon { corners })
}

test "two rooms of a maze are separate just when no doors lead between them" (
  seed: u32,
  bearing: Degrees,
  is_far_north: Bool,
) {
  origin = point(0.0, if is_far_north { 6_700_000.0 } else { 0.0 })
  east = direction_of(F64(bearing))
  north = east.perpendicular()

  // The grid has a rim of rooms that stand for the open sea. Rooms that are joined share a group.
  size = rooms_across + 2
  middles = List.filled_by(
    size * size,
    room => origin + (east * F64(room % size) + north * F64(room / size)) * 100.0,
  )
  var rng = random.new(seed)
  var zones = List<Zone>()
  var groups = List.filled_by(size * size, room => room)
  for room, middle in middles {
    (column, row) = (room % size, room / size)
    for (onward, aside, step, toward) in [(column, row, 1, east), (row, column, size, north)] {
      if onward == size - 1 { continue }
      kind = if 1 <= aside <= rooms_across { rng.below(6) } else { 0 }
      along = toward.perpendicular()
      (built, is_shut) = partition(middle + (toward - along) * 50.0, along, kind)
      zones.append(built)
      if is_shut { continue }
      (kept, merged) = (groups[room], groups[room + step])
      groups = groups.map(group => if group == merged { kept } else { group })
    }
  }

  basins = Basins(Chart(zones, 1.0))
  for room, middle in middles {
    for other in 0..room {
      expect basins.separate([middle], [middles[other]]) == (groups[room] != groups[other])
    }
  }
}
