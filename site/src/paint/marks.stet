// What's painted to help the player, and is left out of the finished animation.
import ./brush { Brush }
import ./palette { gold }
import ../rules/draft
import ../rules/vector { Vector }

const outline = "rgb(20 24 70 / 0.45)"

pub fn dots(brush: Brush, centers: [Vector]) {
  brush.discs(centers, 5.5, outline)
  brush.discs(centers, 4.0, gold)
}

pub fn eraser(brush: Brush, at: Vector) {
  brush.discs([at], draft.eraser_radius, "rgb(20 24 70 / 0.2)")
  brush.stroke(1.5, "white")
}
