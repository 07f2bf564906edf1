// Stretches of a horizontal line, and the ones that a shape takes up.
//
// A list of spans is *tidy* if they're in order and apart, as all that are returned here are.
import ./geometry { Polygon, Segment }
import ./shapes { Disk, Shape }

pub data Span { low: F64, high: F64 }

pub const whole_line = Span { low: -F64.infinity(), high: F64.infinity() }

pub fn Span.length(self) -> F64 { @high - @low }

pub fn Span.middle(self) -> F64 { (@low + @high) / 2.0 }

pub fn Span.has(self, x: F64) -> Bool { @low <= x <= @high }

// Returns the least span that holds all the values, of which there has to be one.
pub fn hull(values: [F64]) -> Span {
  var span = Span { low: values[0], high: values[0] }
  for value in values {
    span = Span { low: min(span.low, value), high: max(span.high, value) }
  }

  span
}

pub fn Span.overlap(self, other: Span) -> Span? {
  common = Span { low: max(@low, other.low), high: min(@high, other.high) }
  if common.low < common.high { common } else { none }
}

// Spans that are at most `slack` apart are joined too.
pub fn union(spans: [Span], slack: F64 = 0.0) -> List<Span> {
  var joined = List<Span>()
  for span in spans.sorted_by(each => each.low) {
    if edit joined.last() is some(last) and span.low <= last.high + slack {
      last.high = max(last.high, span.high)
    } else if span.low < span.high {
      joined.push(span)
    }
  }

  joined
}

// Both lists have to be tidy.
pub fn subtract(spans: [Span], holes: [Span]) -> List<Span> {
  var left = List<Span>()
  for span in spans {
    var low = span.low
    for hole in holes[holes.partition_point(each => each.high <= span.low)..] {
      if hole.low >= span.high { break }
      if low < hole.low { left.push(Span { low, high: hole.low }) }
      low = hole.high
    }

    if low < span.high { left.push(Span { low, high: span.high }) }
  }

  left
}

// Returns where the line at `y` is inside the polygon.
pub fn inside(polygon: Polygon, y: F64) -> List<Span> {
  union(polygon.crossings(y).chunks(2).map(pair => Span { low: pair[0], high: pair[1] }))
}

fn chord(disk: Disk, y: F64) -> Span? {
  rise = y - disk.center.y
  if rise.abs() >= disk.radius { return none }
  half = (disk.radius * disk.radius - rise * rise).sqrt()
  Span { low: disk.center.x - half, high: disk.center.x + half }
}

// Returns where the line at `y` is inside the shape.
pub fn inside_shape(shape: Shape, y: F64) -> List<Span> {
  match shape {
    :polygon(polygon) => inside(polygon, y)
    :circle(disk) => union([chord(disk, y) else return []])
  }
}

// Returns where the line at `y` is inside the polygon or within `pad` of it.
pub fn near(polygon: Polygon, pad: F64, y: F64) -> List<Span> {
  var found = inside(polygon, y)
  for edge in polygon.edges() {
    if y < min(edge.from.y, edge.to.y) - pad or y > max(edge.from.y, edge.to.y) + pad { continue }

    // A disk covers the corner, and a rectangle covers the rest of the edge.
    if chord(Disk { center: edge.from, radius: pad }, y) is some(span) { found.push(span) }
    aside = ((edge.to - edge.from).normalize() else continue).perpendicular() * pad
    corners = [edge.from + aside, edge.to + aside, edge.to - aside, edge.from - aside]
    found.append(inside(Polygon { corners }, y))
  }

  union(found)
}

// Returns the x that the part of an edge within a band of y takes up.
fn edge_shadow(edge: Segment, band: Span) -> Span? {
  if edge.from.y == edge.to.y {
    return if band.low < edge.from.y < band.high { hull([edge.from.x, edge.to.x]) } else { none }
  }

  clipped = try band.overlap(hull([edge.from.y, edge.to.y]))
  slope = (edge.to.x - edge.from.x) / (edge.to.y - edge.from.y)
  hull([clipped.low, clipped.high].map(y => edge.from.x + slope * (y - edge.from.y)))
}

// Returns each x at which the polygon has any ground within a band of y.
pub fn shadow(polygon: Polygon, band: Span) -> List<Span> {
  edges = polygon.edges().filter_map(edge => edge_shadow(edge, band))

  // Rounding can leave a crack between the shadows of two edges that meet.
  union(inside(polygon, band.middle()) + edges, slack: 1e-6)
}
