// The sky that the player draws in.
import browser
import ../paint/brush { Brush }
import ../paint/currents
import ../paint/marks
import ../paint/scenery
import ../state/game

pub view Stage() {
  <canvas
    id="sky"
    width="1000"
    height="600"
    role="img"
    aria-label="The sky, with {game.puzzle.level.greeting} in dots"
    on.mount={await animate(element)}
  ></canvas>
}

fn animate(canvas: HTMLCanvasElement) {
  loop {
    now = await Window.next_frame()
    if Brush.for_canvas(canvas) is some(brush) { paint(brush, now / 1000.0) }
  }
}

fn paint(brush: Brush, seconds: F64) {
  scenery.backdrop(brush, game.puzzle.weather, seconds)
  currents.paint(brush, game.puzzle.weather, seconds)
  scenery.cloud_bank(brush, game.puzzle.weather, seconds)
  marks.dots(brush, game.puzzle.level.dots)
}
