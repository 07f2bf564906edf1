// Plane geometry in meters, where x is east and y is north.
import vectors { Vec2 }

pub type Point = Vec2<F64>

pub fn point(x: F64, y: F64) -> Point { Point { x, y } }

pub fn distance(a: Point, b: Point) -> F64 { (a - b).length() }

// Returns the unit vector for a compass bearing, in degrees clockwise from north.
pub fn direction_of(bearing: F64) -> Point {
  point(bearing.to_radians().sin(), bearing.to_radians().cos())
}

// Returns the compass bearing of a vector, to a tenth of a degree.
pub fn bearing_of(direction: Point) -> F64 {
  direction.x.atan2(direction.y).to_degrees().floor_mod(360.0).round_to(1).floor_mod(360.0)
}

pub data Segment { from: Point, to: Point }

pub fn Segment.length(self) -> F64 { distance(@from, @to) }

// Returns the unit vector along a segment whose ends are different, however slightly.
pub fn Segment.direction(self) -> Point {
  span = @to - @from
  (span / span.max_abs_component()).normalize() else panic("its ends are different")
}

pub fn Segment.distance_to(self, target: Point) -> F64 {
  span = @to - @from
  progress = (target - @from).dot(span)
  if progress <= 0.0 { return distance(@from, target) }
  if progress >= span.length_squared() { return distance(@to, target) }
  span.cross(target - @from).abs() / span.length()
}

pub fn Segment.nearest_to(self, target: Point) -> Point {
  span = @to - @from
  progress = (target - @from).dot(span)
  if progress <= 0.0 { return @from }
  if progress >= span.length_squared() { return @to }
  @from + span * (progress / span.length_squared())
}

// Returns the x where it crosses a horizontal line. An end that's on the line counts as below it.
pub fn Segment.crossing(self, y: F64) -> F64? {
  if (@from.y <= y) == (@to.y <= y) { return none }
  @from.x + (@to.x - @from.x) * (y - @from.y) / (@to.y - @from.y)
}

// Whether the other segment's ends are on opposite sides of this one's line.
fn Segment.separates(self, other: Segment) -> Bool {
  span = @to - @from
  span.cross(other.from - @from) * span.cross(other.to - @from) < 0.0
}

// Whether the other segment lies wholly before this one's start, or wholly past its end.
fn Segment.falls_short_of(self, other: Segment) -> Bool {
  span = @to - @from
  [other.from, other.to].all(end => (end - @from).dot(span) < 0.0)
    or [other.from, other.to].all(end => (end - @to).dot(span) > 0.0)
}

// Rounding can make two pieces of one line seem to separate each other, however far apart they are.
fn Segment.crosses(self, other: Segment) -> Bool {
  @separates(other) and other.separates(self) and not @falls_short_of(other)
}

// Returns the least distance between the two, which is 0 if they cross.
pub fn Segment.gap_to(self, other: Segment) -> F64 {
  if @crosses(other) { return 0.0 }
  min(
    min(@distance_to(other.from), @distance_to(other.to)),
    min(other.distance_to(@from), other.distance_to(@to)),
  )
}

// The last corner joins the first. A polygon with one corner is just that point.
pub data Polygon { corners: List<Point> } where corners.size > 0

pub fn Polygon.edge(self, index: Int) -> Segment {
  Segment {
    from: @corners[index.floor_mod(@corners.size)],
    to: @corners[(index + 1).floor_mod(@corners.size)],
  }
}

pub fn Polygon.edges(self) -> List<Segment> { List.filled_by(@corners.size, index => @edge(index)) }

// The area is positive if the corners run counterclockwise.
pub fn Polygon.signed_area(self) -> F64 {
  origin = @corners[0]
  @edges().sum(edge => (edge.from - origin).cross(edge.to - origin)) / 2.0
}

// Returns the x of each place where the boundary crosses a horizontal line, in order. The line is
// inside the polygon between the first two, the next two, and so on.
pub fn Polygon.crossings(self, y: F64) -> List<F64> {
  var found = List<F64>(), from = @corners[@corners.size - 1]
  for to in @corners {
    if Segment { from, to }.crossing(y) is some(x) { found.push(x) }
    from = to
  }

  found.sorted_by(x => x)
}

pub fn Polygon.contains(self, target: Point) -> Bool {
  @crossings(target.y).count(x => x < target.x) % 2 == 1
}

// The distance is 0 for a point in the polygon.
pub fn Polygon.distance_to(self, target: Point) -> F64 {
  if @contains(target) { return 0.0 }
  var nearest = F64.infinity()
  for edge in @edges() { nearest = min(nearest, edge.distance_to(target)) }
  nearest
}

// Whether the boundary never crosses or touches itself.
pub fn Polygon.is_simple(self) -> Bool {
  edges = @edges()
  for later, edge in edges {
    // Neighbors share a corner, and the last edge is a neighbor of the first.
    first = if later == edges.size - 1 { 1 } else { 0 }
    for earlier in first..later - 1 {
      if edge.gap_to(edges[earlier]) < 1e-6 { return false }
    }
  }

  true
}

// Axes at right angles, for working along a heading as if it were horizontal.
pub data Frame { x_axis: Point, y_axis: Point }

// In this frame x runs along the heading, and y to the right of it.
pub fn Frame.along(heading: F64) -> Frame {
  x_axis = direction_of(heading)
  Frame { x_axis, y_axis: -x_axis.perpendicular() }
}

pub fn Frame.local(self, at: Point) -> Point { point(at.dot(@x_axis), at.dot(@y_axis)) }

pub fn Frame.world(self, x: F64, y: F64) -> Point { @x_axis * x + @y_axis * y }

pub fn Frame.project(self, polygon: Polygon) -> Polygon {
  Polygon { corners: polygon.corners.map(corner => @local(corner)) }
}
