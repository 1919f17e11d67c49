// The sky that the player draws in.
import browser
import ../paint/balloon
import ../paint/brush { Brush }
import ../paint/clouds
import ../paint/currents
import ../paint/feather
import ../paint/folk { Mood }
import ../paint/ghosts
import ../paint/marks
import ../paint/scenery
import ../rules/sky
import ../rules/vector { Vector }
import ../state/easel
import ../state/game
import ../state/hints
import ../state/keys
import ../state/motion

// Ghosts fade back once the wind is blowing, so that they don't crowd the greeting.
const ghosts_in_flight = 0.4

live mood: Mood = match game.phase {
  :drawing => :hopeful
  :flying(_) => :breathless
  :landed(launch) => folk.mood_for(launch.attempt.stars)
}

pub view Stage() {
  <canvas
    id="sky"
    class.drawing={game.is_drawing}
    width="1000"
    height="600"
    role="application"
    tabindex="0"
    aria-label="The sky, with {game.puzzle.level.greeting} in dots. Arrow keys move, and Shift draws."
    on.mount={await animate(element)}
    on.pointerdown={
      if event.button == 0 and game.is_drawing { easel.press(event.id, position(event)) }
    }
    on.pointermove={easel.move_to(event.id, position(event))}
    on.pointerup={easel.lift(event.id)}
    on.pointercancel={easel.abandon(event.id)}
    on.pointerleave={easel.leave()}
    on.keydown={keys.steer(event)}
    on.keyup={if event.key == "Shift" { keys.lift() }}
    on.blur={keys.lift()}
  ></canvas>
}

// The event gives pixels on the screen, and the sky may be shown at any size.
fn position(event: PointerEvent) -> Vector {
  Vector { x: event.x, y: event.y } * (F64(sky.width) / max(event.width, 1.0))
}

fn animate(canvas: HTMLCanvasElement) {
  loop {
    now = await Window.next_frame()
    if Brush.for_canvas(canvas) is some(brush) { paint(brush, motion.idle_seconds(now)) }
  }
}

fn paint(brush: Brush, seconds: F64) {
  weather = game.puzzle.weather
  scenery.backdrop(brush, weather, seconds)
  currents.paint(brush, weather, seconds)
  balloon.paint(brush, game.tick / F64(game.arrival), seconds, is_waving: @mood == :delighted)
  scenery.cloud_bank(brush, weather, seconds)
  folk.paint(brush, weather, @mood, seconds)
  match game.phase {
    :drawing => paint_drawing(brush)
    :flying(launch) => paint_flight(brush, launch)
    :landed(launch) => paint_result(brush, launch)
  }
}

fn paint_drawing(brush: Brush) {
  marks.hints(brush, hints.shown)
  clouds.trail(brush, game.puzzle.weather, easel.draft.puffs.map(puff => puff.point()), 0.0)

  // Ghosts go on top here, so that a drawing that's being touched up shows which puffs strayed.
  ghosts.paint(brush, game.ghosts)
  marks.dots(brush, game.puzzle.level.dots)
  at = easel.pointer else return
  match easel.tool {
    :pen => feather.paint(brush, game.puzzle, at)
    :eraser => marks.eraser(brush, at)
  }
}

fn paint_flight(brush: Brush, launch: game.Launch) {
  ghosts.paint(brush, game.ghosts, strength: ghosts_in_flight)
  clouds.trail(brush, game.puzzle.weather, launch.flight.puffs_at(game.tick), game.tick)
  marks.dots(brush, game.puzzle.level.dots)
}

fn paint_result(brush: Brush, launch: game.Launch) {
  puffs = launch.flight.puffs_at(game.tick)
  ghosts.paint(brush, game.ghosts, strength: ghosts_in_flight)
  clouds.trail(brush, game.puzzle.weather, puffs, game.tick)
  marks.judged_dots(brush, game.puzzle.level.dots, launch.attempt.landings)
  marks.strays(brush, launch.attempt.strays_among(puffs))
}
