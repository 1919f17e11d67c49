// Puffs of vapor, which run together into a trail of cloud.
import browser
import math { tau }
import ./brush { Brush }
import ./palette
import ./scenery { scatter }
import ../rules/vector { Vector }
import ../rules/weather { Weather }

// A puff is small while it's being drawn, so that it can be placed well, and swells in the wind.
const fresh_radius = 7.5
const full_radius = 12.0
const ticks_to_swell = 50.0

pub fn trail(brush: Brush, weather: Weather, puffs: [Vector], tick: F64) {
  radius = fresh_radius + (full_radius - fresh_radius) * min(tick / ticks_to_swell, 1.0)
  layer(brush, puffs, radius * 1.5, Vector {}, "rgb(255 255 255 / 0.09)")
  layer(brush, puffs, radius, Vector {}, palette.palette(weather).shade)
  layer(brush, puffs, radius * 0.84, Vector { x: -0.1, y: -0.2 } * radius, "white")
}

// Each puff has a size of its own, or the trail would look like a hose. They're filled one at a
// time, so that a haze thickens where they crowd together.
fn layer(brush: Brush, puffs: [Vector], radius: F64, shift: Vector, color: Str) {
  context = brush.context
  context.fill_style = color
  for i, puff in puffs {
    lean = Vector { x: scatter(i + 700) - 0.5, y: scatter(i + 1400) - 0.5 } * (radius * 0.3)
    center = puff + shift + lean
    context.begin_path()
    context.arc(center.x, center.y, radius * (0.76 + 0.4 * scatter(i + 1)), 0, tau)
    context.fill()
  }
}
