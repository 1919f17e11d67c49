// Playing from the keyboard.
import widgets/shortcuts { Command }
import ./easel
import ./game
import ./pointer
import ../rules/sky
import ../rules/vector { Vector }

pub type Order = blow | touch_up | try_again | draw | erase | undo

pub const commands: List<Command<Order>> = [
  Command { id: Order.blow, label: "Let the wind blow", keys: "w" },
  Command { id: Order.touch_up, label: "Touch up", keys: "t" },
  Command { id: Order.try_again, label: "Try again", keys: "r" },
  Command { id: Order.draw, label: "Draw", keys: "d" },
  Command { id: Order.erase, label: "Erase", keys: "e" },
  Command { id: Order.undo, label: "Undo", keys: "mod+z" },
]

// The arrow keys count as a hand of their own, with an id that no mouse or finger has.
const hand = -99
const stride = 10.0

var listener = shortcuts.Listener()

pub live are_steering = pointer.last_hand == hand

pub fn press(event: KeyEvent) {
  order = @listener.press(event, commands) else return
  match order {
    :blow => game.release()
    :touch_up => if game.has_landed { game.back_to_drawing() }
    :try_again => if game.has_landed { game.try_again() }
    :draw => pointer.choose(:pen)
    :erase => pointer.choose(:eraser)
    :undo => if game.is_drawing { easel.undo_stroke() }
  }
}

table direction(key: Str) -> Vector? {
  "ArrowLeft"  => Vector { x: -1.0 }
  "ArrowRight" => Vector { x: 1.0 }
  "ArrowUp"    => Vector { y: -1.0 }
  "ArrowDown"  => Vector { y: 1.0 }
  else         => none
}

// An arrow key moves the pen, which is down for as long as Shift is held.
pub fn steer(event: KeyEvent) {
  step = direction(event.key) else return
  if not game.is_drawing or event.alt or event.ctrl or event.meta { return }

  event.prevent_default()
  corner = Vector { x: F64(sky.width), y: F64(sky.height) }
  from = pointer.place else (corner / 2.0)
  to = from + step * stride
  if not event.shift { lift() } else if not easel.is_stroking { pointer.press(hand, from) }
  pointer.move_to(hand, Vector { x: to.x.clamp(0.0, corner.x), y: to.y.clamp(0.0, corner.y) })
}

pub fn lift() { pointer.lift(hand) }
