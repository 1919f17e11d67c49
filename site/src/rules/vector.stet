// A position or a velocity, in the sky's pixels, with y pointing down.
pub data Vector { x: F64 = 0.0, y: F64 = 0.0 }
pub Vector is vector

pub fn Vector.length(self) -> F64 { (@x * @x + @y * @y).sqrt() }

pub fn Vector.distance_to(self, other: Vector) -> F64 { (other - self).length() }

// The point that is `share` of the way from here to `other`.
pub fn Vector.toward(self, other: Vector, share: F64) -> Vector { self + (other - self) * share }

// The point at a position between two of a path's points. Beyond its ends, this gives the end.
pub fn point_along(path: [Vector], position: F64) -> Vector {
  require path.size >= 2

  before = position.floor().to_int_clamped(0, path.size - 2)
  path[before].toward(path[before + 1], (position - F64(before)).clamp(0.0, 1.0))
}
