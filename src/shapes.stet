// The two shapes that an area may have.
import ./geometry { Frame, Point, Polygon, distance }

pub data Disk { center: Point, radius: F64 }

pub type Shape = polygon(Polygon) | circle(Disk)

// The distance is 0 or less for a point in the shape.
pub fn Shape.distance_to(self, target: Point) -> F64 {
  match self {
    :polygon(polygon) => polygon.distance_to(target)
    :circle(disk) => distance(disk.center, target) - disk.radius
  }
}

pub fn Shape.projected(self, frame: Frame) -> Shape {
  match self {
    :polygon(polygon) => :polygon(frame.project(polygon))
    :circle(disk) => :circle(Disk { ..disk, center: frame.local(disk.center) })
  }
}

// Keeping off a circle is keeping its radius farther off its center. So code that only keeps its
// distance can take any shape as a *core*, and a *rim* of some width around that.
pub fn Shape.core(self) -> Polygon {
  match self {
    :polygon(polygon) => polygon
    :circle(disk) => Polygon { corners: [disk.center] }
  }
}

pub fn Shape.rim(self) -> F64 {
  match self {
    :polygon(_) => 0.0
    :circle(disk) => disk.radius
  }
}
