// The sky that the player draws in.
import browser
import ./scene
import ../rules/sky
import ../rules/vector { Vector }
import ../state/game
import ../state/keys
import ../state/pointer
import ../state/presses

pub view Stage() {
  <canvas
    id="sky"
    class.drawing={game.is_drawing}
    width="1000"
    height="600"
    role="application"
    tabindex="0"
    aria-label="The sky, with {game.puzzle.level.greeting} in dots. Arrow keys move, and Shift draws."
    on.mount={await scene.animate(element)}
    on.pointerdown={
      if event.button == 0 and game.is_drawing and not presses.is_second_half(event) {
        pointer.press(event.id, position(event))
      }
    }
    on.pointermove={pointer.move_to(event.id, position(event))}
    on.pointerup={pointer.lift(event.id)}
    on.pointercancel={pointer.abandon(event.id)}
    on.pointerleave={pointer.leave(event.id)}
    on.keydown={keys.steer(event)}
    on.keyup={if event.key == "Shift" { keys.lift() }}
    on.blur={keys.lift()}
  ></canvas>
}

// The event gives pixels on the screen, and the sky may be shown at any size.
fn position(event: PointerEvent) -> Vector {
  Vector { x: event.x, y: event.y } * (F64(sky.width) / max(event.width, 1.0))
}
