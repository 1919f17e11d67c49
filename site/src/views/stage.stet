// The sky that the player draws in.
import browser
import ../paint/brush { Brush }
import ../paint/clouds
import ../paint/currents
import ../paint/marks
import ../paint/scenery
import ../rules/sky
import ../rules/vector { Vector }
import ../state/easel
import ../state/game

pub view Stage() {
  <canvas
    id="sky"
    width="1000"
    height="600"
    role="img"
    aria-label="The sky, with {game.puzzle.level.greeting} in dots"
    on.mount={await animate(element)}
    on.pointerdown={if event.button == 0 { easel.press(event.id, position(event)) }}
    on.pointermove={easel.move_to(event.id, position(event))}
    on.pointerup={easel.lift(event.id)}
    on.pointercancel={easel.abandon(event.id)}
    on.pointerleave={easel.leave()}
  ></canvas>
}

// The event gives pixels on the screen, and the sky may be shown at any size.
fn position(event: PointerEvent) -> Vector {
  Vector { x: event.x, y: event.y } * (F64(sky.width) / max(event.width, 1.0))
}

fn animate(canvas: HTMLCanvasElement) {
  loop {
    now = await Window.next_frame()
    if Brush.for_canvas(canvas) is some(brush) { paint(brush, now / 1000.0) }
  }
}

fn paint(brush: Brush, seconds: F64) {
  weather = game.puzzle.weather
  scenery.backdrop(brush, weather, seconds)
  currents.paint(brush, weather, seconds)
  scenery.cloud_bank(brush, weather, seconds)
  clouds.trail(brush, weather, easel.draft.puffs.map(puff => puff.point()), 0.0)
  marks.dots(brush, game.puzzle.level.dots)
  if easel.tool == :eraser and easel.pointer is some(at) { marks.eraser(brush, at) }
}
