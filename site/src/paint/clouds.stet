// Puffs of vapor, which run together into a trail of cloud.
import browser
import ./brush { Brush }
import ./palette
import ./scenery { scatter }
import ../rules/vector { Vector }
import ../rules/weather { Weather }

// A puff is small while it's being drawn, so that it can be placed well, and swells in the wind.
const fresh_radius = 7.5
const full_radius = 12.0
const ticks_to_swell = 50.0

pub fn trail(brush: Brush, weather: Weather, puffs: [Vector], tick: F64) {
  radius = fresh_radius + (full_radius - fresh_radius) * min(tick / ticks_to_swell, 1.0)
  layer(brush, puffs, radius * 1.65, Vector {}, "rgb(255 255 255 / 0.09)")
  layer(brush, puffs, radius * 1.3, Vector {}, "rgb(255 255 255 / 0.16)")
  layer(brush, puffs, radius, Vector {}, palette.palette(weather).shade)
  layer(brush, puffs, radius * 0.84, Vector { x: -0.1, y: -0.2 } * radius, "white")
}

// Each puff has a size of its own, or the trail would look like a hose.
fn layer(brush: Brush, puffs: [Vector], radius: F64, shift: Vector, color: Str) {
  brush.context.begin_path()
  for i, puff in puffs {
    lean = Vector { x: scatter(i + 700) - 0.5, y: scatter(i + 1400) - 0.5 } * (radius * 0.3)
    brush.add_circle(puff + shift + lean, radius * (0.76 + 0.4 * scatter(i + 1)))
  }

  brush.fill(color)
}
