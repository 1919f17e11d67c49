// A click may close a dialog, so that the second half of a double click lands on the sky. The
// runtime drops one that lands on another control, but it doesn't count the sky as a control.
import browser
import ../rules/vector { Vector }

const most_milliseconds = 500.0
const most_pixels = 40.0

// `at` is in the window's pixels.
data Release { time: F64, at: Vector }

var last_off_the_sky: Release? = none

// This listens to the whole document, since the runtime's notices have buttons too.
task watch_releases { document.on_pointerup(event => note(event), capture: true) }

fn note(event: browser.PointerEvent) {
  if event.target_element?.id == "sky" { return }

  at = Vector { x: event.client_x, y: event.client_y }
  @last_off_the_sky = Release { time: window.performance.now(), at }
}

// This goes by when the press was made, since the first click may have kept the page busy.
pub fn is_second_half(press: PointerEvent) -> Bool {
  first = @last_off_the_sky else return false
  at = Vector { x: press.client_x, y: press.client_y }
  press.time_stamp - first.time <= most_milliseconds and at.distance_to(first.at) <= most_pixels
}
