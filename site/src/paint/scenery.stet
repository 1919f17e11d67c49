// The sky itself, and the bank of cloud along its foot.
import browser
import ./brush { Brush }
import ./palette
import ../rules/sky
import ../rules/vector { Vector }
import ../rules/weather { Weather }

// A number from 0 to 1 that looks random, but is the same in every frame.
pub fn scatter(seed: Int) -> F64 { ((F64(seed) * 12.9898).sin() * 43758.5453).floor_mod(1.0) }

pub fn backdrop(brush: Brush, weather: Weather) {
  colors = palette.palette(weather)
  air = brush.context.create_linear_gradient(0, 0, 0, sky.height)
  air.add_color_stop(0, colors.zenith)
  air.add_color_stop(0.6, colors.middle)
  air.add_color_stop(1, colors.horizon)
  brush.context.fill_style = air
  brush.context.fill_rect(0, 0, sky.width, sky.height + 10)
  stars(brush, palette.star_count(weather))
  sun(brush, palette.sun(weather), is_moon: weather == :night)
}

fn stars(brush: Brush, count: Size) {
  for i in 0..count {
    height = scatter(i + 500)
    at = Vector { x: scatter(i + 1) * F64(sky.width), y: height * height * 480.0 }
    light = 0.3 + 0.55 * scatter(i + 1300)
    brush.discs([at], 0.6 + scatter(i + 900) * 0.8, "rgb(255 255 255 / {light.to_fixed(2)})")
  }
}

fn sun(brush: Brush, at: Vector, is_moon: Bool = false) {
  light = if is_moon { "205 220 255" } else { "255 240 200" }
  glow = brush.context.create_radial_gradient(at.x, at.y, 20, at.x, at.y, 240)
  glow.add_color_stop(0, "rgb({light} / 0.4)")
  glow.add_color_stop(0.35, "rgb({light} / 0.12)")
  glow.add_color_stop(1, "rgb({light} / 0)")
  brush.context.fill_style = glow
  brush.context.fill_rect(at.x - 240.0, at.y - 240.0, 480, 480)
  brush.discs([at], if is_moon { 24.0 } else { 34.0 }, "rgb({light} / 0.92)")
}

pub fn cloud_bank(brush: Brush, weather: Weather, seconds: F64) {
  shade = palette.palette(weather).shade
  billows(brush, 100, 592.0, seconds * 0.3)
  brush.fill("{shade}80")
  billows(brush, 200, 612.0, seconds * 0.45)
  brush.fill(shade)
  billows(brush, 300, 630.0, seconds * 0.6)
  brush.fill("rgb(255 255 255 / 0.6)")
}

fn billows(brush: Brush, seed: Int, y: F64, phase: F64) {
  brush.context.begin_path()
  for i in 0..22 {
    x = F64(i) * 48.0 + 22.0 * scatter(seed + i) - 10.0
    radius = 30.0 + 20.0 * scatter(seed + i + 50)
    brush.add_circle(Vector { x, y: y + 2.5 * (phase + F64(i) * 1.7).sin() }, radius)
  }
}
