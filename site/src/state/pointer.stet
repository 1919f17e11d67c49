// Follows the mouse, the fingers and the arrow keys over the sky. Each is a *hand*, with an id of
// its own. A stroke belongs to the hand that began it, so that a second finger can't take it over.
import ./easel
import ../rules/sheet { Tool }
import ../rules/vector { Vector }

pub var tool = Tool.pen
pub var place: Vector? = none

// While there's a stroke, this is the hand that's making it.
pub var last_hand: Int? = none

pub fn choose(next: Tool) { @tool = next }

fn is_held_by_another(hand: Int) -> Bool { easel.is_stroking and @last_hand != hand }

pub fn press(hand: Int, at: Vector) {
  if is_held_by_another(hand) { return }

  @place = at
  @last_hand = hand
  easel.begin_stroke(@tool, at)
}

pub fn move_to(hand: Int, at: Vector) {
  if is_held_by_another(hand) { return }

  @place = at
  @last_hand = hand
  if easel.is_stroking { easel.extend_stroke(at) }
}

pub fn lift(hand: Int) {
  if not is_held_by_another(hand) { easel.finish_stroke() }
}

// The browser has taken the touch for something else, so it wasn't meant as a stroke.
pub fn abandon(hand: Int) {
  if not is_held_by_another(hand) { easel.abandon_stroke() }
}

pub fn leave(hand: Int) {
  if not is_held_by_another(hand) { @place = none }
}
