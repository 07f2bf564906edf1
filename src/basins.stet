// Tells whether the forbidden areas close one point off from another, without searching for a way.
//
// A *ring* is a closed line that runs wholly within the zones' berths. No track can cross it, so
// there's no way from a point that's inside a ring to one that's outside.
import random
import ./borders
import ./chart { Chart }
import ./geometry { Point, Segment, distance }
import ./legs { negligible }

// An edge of a zone's core, and the one that ends where it starts.
data Edge { line: Segment, before: Segment, berth: F64 }

// A path within the berths, from the start of one edge to the start of another, by their indexes.
data Wall { from: Int, to: Int, path: [Point; 4] }

// Returns a point on the edge where its berth overlaps the other's. That's where they cross, or
// else its start. A start is left out if one of its edges leads nearer, since a wall there will do.
fn Edge.contact(self, other: Edge) -> Point? {
  at = borders.where_edges_cross(@line, other.line) else @line.from
  facing = other.line.nearest_to(at)
  gap = distance(at, facing)
  if gap > @berth + other.berth - negligible { return none }
  if min(@line.distance_to(facing), @before.distance_to(facing)) < gap - negligible { return none }
  at
}

// Each edge touches the one before it, so there's a wall all around each zone too.
fn walls_between(edges: [Edge]) -> List<Wall> {
  var walls = List<Wall>()
  for from, edge in edges {
    for to, other in edges {
      if from == to { continue }
      at = edge.contact(other) else continue
      path = [edge.line.from, at, other.line.nearest_to(at), other.line.from]
      walls.push(Wall { from, to, path })
    }
  }

  walls
}

// The wall by which a walk first came to an edge, and the edge that it came from.
data Branch { wall: Int, from: Int, to: Int }

// Walks along the walls to every edge. Each branch comes after the one that leads to it.
fn spanning_forest(walls: [Wall], edge_count: Size) -> List<Branch> {
  var leaving = List.filled(edge_count, List<Branch>())
  for index, wall in walls {
    leaving[wall.from].push(Branch { wall: index, from: wall.from, to: wall.to })
    leaving[wall.to].push(Branch { wall: index, from: wall.to, to: wall.from })
  }

  var forest = List<Branch>(), is_reached = List.filled(edge_count, false)
  for root in 0..edge_count {
    is_reached[root] = true
    var waiting: List<Int> = [root]
    while waiting.pop() is some(edge) {
      for branch in leaving[edge] {
        if is_reached[branch.to] { continue }
        is_reached[branch.to] = true
        forest.push(branch)
        waiting.push(branch.to)
      }
    }
  }

  forest
}

// There are too many rings to try each, so this draws 64 sets of them, and gives each wall a bit
// for each set that it's in. If any ring parts two points, each set has an even chance of doing so.
fn draw_rings(walls: [Wall], edge_count: Size) -> List<u64> {
  var rng = random.new(1), sets = List<u64>(), loose_ends = List.filled(edge_count, u64(0))
  for wall in walls {
    drawn = rng.next()
    sets.push(drawn)
    loose_ends[wall.from] ^= drawn
    loose_ends[wall.to] ^= drawn
  }

  // Loose ends are led back to their tree's root, where they meet in pairs. That leaves only rings.
  for branch in reverse spanning_forest(walls, edge_count) {
    sets[branch.wall] ^= loose_ends[branch.to]
    loose_ends[branch.from] ^= loose_ends[branch.to]
  }

  sets
}

// A straight piece of a wall, and the sets of rings that it's in.
data Piece { line: Segment, sets: u64 }

pub type Basins { pieces: List<Piece> }

pub fn Basins.new(chart: Chart) -> Basins {
  var edges = List<Edge>()
  for zone in chart.zones {
    core = zone.shape.core()
    for index, line in core.edges() {
      edges.push(Edge { line, before: core.edge(index - 1), berth: chart.berth(zone) })
    }
  }

  walls = walls_between(edges)
  var pieces = List<Piece>()
  for index, sets in draw_rings(walls, edges.size) {
    path = walls[index].path
    for end in 1..path.size {
      line = Segment { from: path[end - 1], to: path[end] }
      if sets != 0 and line.from != line.to { pieces.push(Piece { line, sets }) }
    }
  }

  Basins { pieces }
}

// Returns the sets whose rings are crossed an odd number of times on the way due west.
fn Basins.around(self, at: Point) -> u64 {
  var sets: u64 = 0
  for piece in @pieces {
    if piece.line.crossing(at.y) is some(x) and x < at.x { sets ^= piece.sets }
  }

  sets
}

// Whether rings part each of the starts from each of the goals. If not, there may still be no way
// that the robot can turn through. The points have to be in open water.
pub fn Basins.separate(self, starts: [Point], goals: [Point]) -> Bool {
  of_goals = goals.map(goal => @around(goal))
  starts.all(start => not of_goals.has(@around(start)))
}
