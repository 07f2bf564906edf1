// Cuts convex polygons, called patches, along straight lines.
//
// A patch's corners run counterclockwise. Cutting a patch gives patches again, so any shape can be
// held as a list of them that don't overlap.
import ./geometry { Point, Polygon, Segment, point }
import ./legs { negligible }
import ./spans

// A corner that's within this many meters of a line is on it.
pub const on_line = 1e-6

// All that's on one side of the line through `at`. `inward` is the unit vector to that side.
pub data HalfPlane { at: Point, inward: Point }

pub fn HalfPlane.left_of(edge: Segment) -> HalfPlane {
  HalfPlane { at: edge.from, inward: edge.direction().perpendicular() }
}

pub fn HalfPlane.opposite(self) -> HalfPlane { HalfPlane { at: @at, inward: -@inward } }

// The depth is negative for a point that's outside.
pub fn HalfPlane.depth(self, target: Point) -> F64 {
  depth = (target - @at).dot(@inward)
  if depth.abs() <= on_line { 0.0 } else { depth }
}

fn HalfPlane.reaches(self, patch: Polygon) -> Bool { patch.corners.any(at => @depth(at) > 0.0) }

// Returns the part of an edge that's inside, or none if it only touches or runs along the line.
pub fn HalfPlane.clip_edge(self, edge: Segment) -> Segment? {
  (first, last) = (@depth(edge.from), @depth(edge.to))
  if first <= 0.0 and last <= 0.0 { return none }
  if first >= 0.0 and last >= 0.0 { return edge }
  crossing = edge.from.mix(edge.to, first / (first - last))
  if first > 0.0 { Segment { ..edge, to: crossing } } else { Segment { ..edge, from: crossing } }
}

// Returns the part of a patch that's inside.
pub fn HalfPlane.clip(self, patch: Polygon) -> Polygon? {
  if not @reaches(patch) { return none }
  var corners = List<Point>(), from = patch.corners[patch.corners.size - 1]
  for to in patch.corners {
    (first, last) = (@depth(from), @depth(to))
    if first * last < 0.0 { corners.push(from.mix(to, first / (first - last))) }
    if last >= 0.0 { corners.push(to) }
    from = to
  }

  Polygon { corners }
}

// Whether a patch is so thin that it's only a rounding error.
fn is_sliver(patch: Polygon) -> Bool {
  2.0 * patch.signed_area() < negligible * patch.edges().sum(edge => edge.length())
}

pub fn area(patches: [Polygon]) -> F64 { patches.sum(patch => patch.signed_area()) }

// Returns the least upright rectangle that holds the points.
pub fn box_around(points: [Point]) -> Polygon {
  (across, up) = (spans.hull(points.map(at => at.x)), spans.hull(points.map(at => at.y)))
  Polygon {
    corners: [
      point(across.low, up.low),
      point(across.high, up.low),
      point(across.high, up.high),
      point(across.low, up.high),
    ],
  }
}

// All that's inside every one of the sides, and not in any of the holes.
pub data Region { sides: List<HalfPlane>, holes: List<Region> = [] }

pub fn Region.of(patch: Polygon) -> Region {
  Region { sides: patch.edges().map(edge => HalfPlane.left_of(edge)) }
}

// This is quick, and is only sure when it's false.
fn Region.may_overlap(self, patch: Polygon) -> Bool { @sides.all(side => side.reaches(patch)) }

pub data Division { inside: List<Polygon> = [], outside: List<Polygon> = [] }

// Returns none if the patch is wholly outside the region's sides.
fn Region.divide(self, patch: Polygon) -> Division? {
  var rest = patch, offcuts = List<Polygon>()
  for side in @sides {
    if side.opposite().clip(rest) is some(offcut) { offcuts.push(offcut) }
    rest = try side.clip(rest)
  }

  var by_holes = Division {}
  by_holes.add(rest, @holes, List.filled_by(@holes.size, index => index))
  Division { inside: by_holes.outside, outside: offcuts + by_holes.inside }
}

// Adds the parts of a patch that are in any of the chosen regions, and those that are in none.
fn Division.add(edit self, patch: Polygon, regions: [Region], chosen: [Int]) {
  var waiting: List<(Polygon, List<Int>)> = [(patch, copy chosen)]
  while waiting.pop() is some((part, left)) {
    if is_sliver(part) { continue }
    var near = left.filter(index => regions[index].may_overlap(part)), cut: Division? = none

    // Regions often lie side by side in order, and then the middle one halves the work.
    while cut is none and not near.is_empty() {
      cut = regions[near.remove(near.size / 2)].divide(part)
    }

    if cut is some(division) {
      @inside.extend(division.inside)
      for offcut in division.outside { waiting.push((offcut, near)) }
    } else {
      @outside.push(part)
    }
  }
}

// Some patches that were cut one after another, and so are mostly close together.
data Bundle { box: Polygon, patches: List<Polygon> }

const bundle_size = 64

// A shape, whose patches are bundled so that a region is only tried on those that are near it.
pub type Patchwork { bundles: List<Bundle> }

pub fn Patchwork.new(patches: [Polygon]) -> Patchwork {
  bundles = patches.chunks(bundle_size).map(chunk => {
    Bundle { box: box_around(chunk.flat_map(patch => patch.corners)), patches: copy chunk }
  })

  Patchwork { bundles }
}

pub fn Patchwork.patches(self) -> List<Polygon> { @bundles.flat_map(bundle => bundle.patches) }

// Returns the parts that are in any of the regions, and those that are in none.
pub fn Patchwork.divide(self, regions: [Region]) -> Division {
  every_index = List.filled_by(regions.size, index => index)
  var division = Division {}
  for bundle in @bundles {
    near = every_index.filter(index => regions[index].may_overlap(bundle.box))
    for patch in bundle.patches { division.add(patch, regions, near) }
  }

  division
}

// Returns the parts that are in the region.
pub fn Patchwork.within(self, region: Region) -> List<Polygon> {
  var found = List<Polygon>()
  for bundle in @bundles {
    if not region.may_overlap(bundle.box) { continue }
    for patch in bundle.patches {
      if region.may_overlap(patch) and region.divide(patch) is some(division) {
        found.extend(division.inside)
      }
    }
  }

  found
}
