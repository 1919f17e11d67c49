// The sky's bounds. A puff can only be drawn at a Spot, and so only inside them.
import json { Json }
import ./vector { Vector }

pub const width = 1000
pub const height = 600

type Across = Int where 0 <= it <= width
type Down = Int where 0 <= it <= height

// A whole pixel of the sky. Drawings are kept as these, so they're saved and shared exactly.
pub data Spot { x: Across, y: Down }
pub Spot is Json

pub fn Spot.at(x: Int, y: Int) -> Spot? { Spot { x: try Across.of(x), y: try Down.of(y) } }

// The pixel that's nearest to a point, or none if that's outside the sky.
pub fn Spot.near(point: Vector) -> Spot? {
  Spot.at(try point.x.round().to_int(), try point.y.round().to_int())
}

pub fn Spot.point(self) -> Vector { Vector { x: F64(@x), y: F64(@y) } }
