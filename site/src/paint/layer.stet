// A picture that's slow to paint and seldom changes, kept on a canvas of its own.
import browser
import ./brush { Brush }
import ../rules/sky

pub type Layer { canvas: HTMLCanvasElement, version: Text = "" }

pub fn Layer.new() -> Layer {
  canvas = document.create_element("canvas").as<HTMLCanvasElement>()
  Layer { canvas: canvas else panic("the browser made no canvas") }
}

// Calls `paint` only if the version or the size isn't the one that was last painted.
pub fn Layer.update(edit self, target: Brush, version: Str, paint: fn(Brush)) {
  width = target.context.canvas.width
  if version == @version and width == @canvas.width { return }

  brush = Brush.sized(@canvas, width) else return
  brush.context.clear_rect(0, 0, sky.width, sky.height)
  paint(brush)
  @version = version
}

pub fn Layer.show(self, target: Brush, opacity: F64 = 1.0) {
  target.context.save()
  target.context.reset_transform()
  target.context.global_alpha = opacity
  target.context.draw_image(@canvas, 0, 0)
  target.context.restore()
}
