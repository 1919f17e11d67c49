// The visitors, who come out of the distance and are under the greeting at the announced tick.
import browser
import math { pi, tau }
import ./brush { Brush }
import ../rules/vector { Vector }

const far_away = Vector { x: 45.0, y: 545.0 }
const viewpoint = Vector { x: 500.0, y: 520.0 }

const wicker = "#a8703f"

// `progress` is 0 at the launch and 1 at the arrival, and after that they sail on.
pub fn paint(brush: Brush, progress: F64, seconds: F64, is_waving: Bool) {
  at = far_away.toward(viewpoint, progress)
  size = 0.42 + 0.58 * min(progress, 1.0)
  brush.context.save()
  brush.context.translate(at.x, at.y + 3.0 * (seconds * 1.1).sin())
  brush.context.scale(size, size)
  envelope(brush)
  visitors(brush, if is_waving { some(seconds) } else { none })
  basket(brush)
  brush.context.restore()
}

// Each stripe is the whole outline, made narrower and painted over the last.
fn envelope(brush: Brush) {
  for (width, color) in [
    (1.0, "#d9484f"), (0.76, "#fff3dc"), (0.46, "#1f9c9a"), (0.16, "#fff3dc"),
  ] {
    outline(brush, width)
    brush.fill(color)
  }

  shading = brush.context.create_radial_gradient(-14, -96, 6, 0, -80, 62)
  shading.add_color_stop(0, "rgb(255 255 255 / 0.25)")
  shading.add_color_stop(1, "rgb(40 20 70 / 0.35)")
  outline(brush, 1.0)
  brush.context.fill_style = shading
  brush.context.fill()
}

fn outline(brush: Brush, width: F64) {
  context = brush.context
  context.begin_path()
  context.ellipse(0, -82, 42.0 * width, 40, 0, pi, tau)
  context.bezier_curve_to(42.0 * width, -58, 20.0 * width, -44, 11.0 * width, -28)
  context.line_to(-11.0 * width, -28)
  context.bezier_curve_to(-20.0 * width, -44, -42.0 * width, -58, -42.0 * width, -82)
}

fn visitors(brush: Brush, waving_for: F64?) {
  for (side, skin) in [(-1.0, "#f3c9a5"), (1.0, "#9c6644")] {
    head = Vector { x: 6.0 * side, y: -9.0 }
    brush.discs([head + Vector { y: 8.0 }], 5.5, "#2d3a7a")
    brush.discs([head], 4.2, skin)
    if waving_for is some(seconds) {
      hand = Vector { x: side * (20.0 + 4.0 * (seconds * 9.0 + side).sin()), y: -16.0 }
      brush.lines([[Vector { x: 10.0 * side, y: -2.0 }, hand]], 2.8, skin)
    }
  }
}

fn basket(brush: Brush) {
  ropes = [-1.0, 1.0].map(side => List.filled_by(2, end => {
    Vector { x: side * (11.0 + 2.0 * F64(end)), y: -28.0 + 28.0 * F64(end) }
  }))

  brush.lines(ropes, 1.0, "#4b3423")
  brush.context.begin_path()
  brush.context.round_rect(-13, 0, 26, 16, 4)
  brush.fill(wicker)
  brush.lines([[Vector { x: -13.0 }, Vector { x: 13.0 }]], 3.5, "#7c4f2a")
}
