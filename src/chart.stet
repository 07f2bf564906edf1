// The forbidden areas, and whether a leg keeps its distance from them.
import ./geometry { Point, Segment, distance }
import ./legs { Leg }
import ./shapes { Shape }

// The planner stays this many meters farther off than the operator asks. So a track never touches
// an area, even with no clearance, and nor does the rounded one that's printed.
pub const margin = 0.1

// A forbidden area.
pub data Zone { name: Text, shape: Shape }

// A run of a core's edges. A leg that's farther than `reach` from `center` clears them all.
data Fence { run: Run, berth: F64, center: Point, reach: F64 }

// A long run is split in two, so that a leg is only measured against the edges that are near it.
type Run = edges(List<Segment>) | halves(List<Fence>)

const longest_run = 2

fn Fence.new(edges: [Segment], berth: F64) -> Fence {
  center = (edges[0].from + edges[edges.size - 1].to) / 2.0
  var farthest = 0.0
  for edge in edges {
    farthest = max(farthest, max(distance(center, edge.from), distance(center, edge.to)))
  }

  run: Run = if edges.size <= longest_run {
    :edges(copy edges)
  } else {
    :halves(edges.chunks(edges.size.ceil_div(2)).map(half => Fence(half, berth)))
  }

  Fence { run, berth, center, reach: farthest + berth }
}

fn Fence.is_cleared_by(self, leg: Leg) -> Bool {
  if leg.distance_to(@center) > @reach { return true }
  match @run {
    :edges(edges) => edges.all(edge => leg.gap_to(edge) >= @berth)
    :halves(halves) => halves.all(half => half.is_cleared_by(leg))
  }
}

pub type Chart { pub readonly zones: List<Zone>, pub readonly clearance: F64, fences: List<Fence> }

pub fn Chart.new(zones: [Zone], clearance: F64) -> Chart {
  claim identical(result.zones, zones) and identical(result.clearance, clearance)

  var chart = Chart { zones, clearance, fences: [] }
  for zone in zones {
    chart.fences.push(Fence(zone.shape.core().edges(), chart.berth(zone)))
  }

  chart
}

// How far the planner stays from the core of the zone's shape.
pub fn Chart.berth(self, zone: Zone) -> F64 { zone.shape.rim() + @clearance + margin }

// Returns a zone that the point is in, or too close to.
pub fn Chart.zone_near(self, target: Point) -> read Zone? {
  @zones.first_where(zone => zone.shape.distance_to(target) < @clearance + margin)
}

// Whether a leg that starts in open water stays there. Only the zones' edges are looked at.
pub fn Chart.is_clear(self, leg: Leg) -> Bool { @fences.all(fence => fence.is_cleared_by(leg)) }
