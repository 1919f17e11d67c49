// What's painted to help the player, and is left out of the finished animation.
import ./brush { Brush }
import ./palette { gold }
import ../rules/vector { Vector }

const outline = "rgb(20 24 70 / 0.45)"

pub fn dots(brush: Brush, centers: [Vector]) {
  brush.discs(centers, 5.5, outline)
  brush.discs(centers, 4.0, gold)
}
