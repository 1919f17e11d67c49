// The few marks that everything else is painted with. All sizes are in the sky's pixels.
import browser
import math { tau }
import ../rules/sky
import ../rules/vector { Vector }

pub type Brush { pub readonly context: CanvasRenderingContext2D }

// Sizes the canvas to the screen's own pixels, and scales the sky to fill it.
pub fn Brush.for_canvas(canvas: HTMLCanvasElement) -> Brush? {
  sharpness = min(window.device_pixel_ratio, 2.0)
  Brush.sized(canvas, (F64(canvas.client_width) * sharpness).round().to_int_clamped(1, 4000))
}

pub fn Brush.sized(canvas: HTMLCanvasElement, width: Int) -> Brush? {
  height = (width * sky.height).ceil_div(sky.width)
  if canvas.width != width or canvas.height != height {
    canvas.width = width
    canvas.height = height
  }

  context = try canvas.get_context("2d")
  scale = F64(width) / F64(sky.width)
  context.set_transform(scale, 0, 0, scale, 0, 0)
  context.line_cap = :round
  context.line_join = :round
  Brush { context }
}

// The discs are filled as one shape, so a color that's see-through is no stronger where they meet.
pub fn Brush.discs(self, centers: [Vector], radius: F64, color: Str) {
  @circles(centers, radius)
  @fill(color)
}

pub fn Brush.circles(self, centers: [Vector], radius: F64) {
  @context.begin_path()
  for center in centers { @add_circle(center, radius) }
}

pub fn Brush.add_circle(self, center: Vector, radius: F64) {
  @context.move_to(center.x + radius, center.y)
  @context.arc(center.x, center.y, radius, 0, tau)
}

pub fn Brush.lines(self, lines: [List<Vector>], width: F64, color: Str) {
  @context.begin_path()
  for line in lines {
    for i, point in line {
      if i == 0 { @context.move_to(point.x, point.y) } else { @context.line_to(point.x, point.y) }
    }
  }

  @stroke(width, color)
}

pub fn Brush.fill(self, color: Str) {
  @context.fill_style = color
  @context.fill()
}

pub fn Brush.stroke(self, width: F64, color: Str) {
  @context.line_width = width
  @context.stroke_style = color
  @context.stroke()
}
