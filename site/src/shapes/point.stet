// A position in the plane, with y pointing down. Angles are in radians, clockwise from the top.
pub data Point { x: F64 = 0.0, y: F64 = 0.0 }
pub Point is vector

pub fn Point.toward(angle: F64) -> Point { Point { x: angle.sin(), y: -angle.cos() } }

pub fn Point.length(self) -> F64 { (@x * @x + @y * @y).sqrt() }

// Twice the area of the triangle that the two make with the origin. It's positive if `other` is
// further clockwise.
pub fn Point.cross(self, other: Point) -> F64 { @x * other.y - @y * other.x }

pub fn Point.mirrored(self) -> Point { Point { x: -@x, y: @y } }

pub fn Point.rotated(self, angle: F64) -> Point {
  (sine, cosine) = (angle.sin(), angle.cos())
  Point { x: @x * cosine - @y * sine, y: @x * sine + @y * cosine }
}

// The point that's `share` of the way to `other`.
pub fn Point.blend(self, other: Point, share: F64) -> Point {
  Point { x: @x + (other.x - @x) * share, y: @y + (other.y - @y) * share }
}
