// The sky's bounds. A puff can only be drawn at a Spot, and so only inside them.
import json { Json }
import ./vector { Vector }

pub const width = 1000
pub const height = 600

type Across = Int where 0 <= it <= width
type Down = Int where 0 <= it <= height

// A whole pixel of the sky. Drawings are kept as these, so they're saved and shared exactly.
pub data Spot { x: Across, y: Down }
pub Spot is Json

pub fn Spot.at(x: Int, y: Int) -> Spot? {
  claim (result is not none) == (0 <= x <= 1000 and 0 <= y <= 600)
  claim if result is some(spot) { spot.x == x and spot.y == y }

  Spot { x: try Across.of(x), y: try Down.of(y) }
}

// The pixel that's nearest to a point, or none if that's outside the sky.
pub fn Spot.near(point: Vector) -> Spot? {
  claim if 0.0 <= point.x <= 1000.0 and 0.0 <= point.y <= 600.0 { result is not none }
  claim if result is some(spot) {
    (F64(spot.x) - point.x).abs() <= 0.501 and (F64(spot.y) - point.y).abs() <= 0.501
  }

  Spot.at(try point.x.round().to_int(), try point.y.round().to_int())
}

pub fn Spot.point(self) -> Vector {
  // Nothing is lost in going from a pixel to its point.
  claim Spot.near(result) == self

  Vector { x: F64(@x), y: F64(@y) }
}
