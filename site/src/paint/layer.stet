// A picture that's slow to paint and seldom changes, kept on a canvas of its own.
import browser
import ./brush { Brush }
import ../rules/sky

pub type Layer<T> { canvas: HTMLCanvasElement, subject: T? = none }

pub fn Layer.new<T>() -> Layer<T> {
  canvas = document.create_element("canvas").as<HTMLCanvasElement>()
  Layer { canvas: canvas else panic("the browser made no canvas") }
}

// Calls `paint` only if the subject or the size isn't the one that was last painted.
pub fn Layer.update<T: Equal + Copy + Owned>(
  edit self,
  target: Brush,
  subject: T,
  paint: fn(Brush, T),
) {
  width = target.context.canvas.width
  if @subject == subject and width == @canvas.width { return }

  brush = Brush.sized(@canvas, width) else return
  brush.context.clear_rect(0, 0, sky.width, sky.height)
  paint(brush, subject)
  @subject = subject
}

pub fn Layer.show(self, target: Brush, opacity: F64 = 1.0) {
  target.context.save()
  target.context.reset_transform()
  target.context.global_alpha = opacity
  target.context.draw_image(@canvas, 0, 0)
  target.context.restore()
}
