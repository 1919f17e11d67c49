// Earlier attempts. Each shows as beads where it was drawn, and as a mist where it ended up.
import browser
import ./brush { Brush }
import ../rules/attempt { Attempt }

const hit_color = "#8dffc9"
const stray_color = "#ff9d8f"

// The newest attempt comes first, and the older ones are fainter.
pub fn paint(brush: Brush, attempts: [Attempt]) {
  for age, attempt in reverse attempts {
    starts = attempt.puffs.map(puff => puff.point())
    brush.context.global_alpha = if age == 0 { 1.0 } else { 0.6 - 0.08 * F64(age) }
    brush.discs(attempt.landings, 9.0, "rgb(255 255 255 / 0.13)")
    brush.discs(starts, 4.2, "rgb(20 24 70 / 0.65)")
    brush.discs(attempt.hits_among(starts), 3.0, hit_color)
    brush.circles(attempt.strays_among(starts), 2.8)
    brush.stroke(1.3, stray_color)
  }

  brush.context.global_alpha = 1
}
