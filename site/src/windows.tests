// A window that has been left open shows the drawing that was last kept by any window.
import test_tabs { BrowserTab }
import ./player { draw, draw_hi, draw_strays, open_game, open_sky, vapor }

with test_tabs

test "a window that was left open has the newer drawing, whichever sky it was on" {
  set_time_limit(3m)
  one = open_game()
  draw_strays(one)
  one.reload()
  open_sky(one, each("First Light", "Crosswind"))
  one.hide()
  other = open_game()
  other.click("Clear")
  draw_hi(other)
  other.close()

  one.show()
  open_sky(one, "First Light")
  expect vapor(one) == "Vapor 40 of 130"
  draw(one, [(700, 100)])
  expect vapor(one) == "Vapor 39 of 130"
  one.click("Undo")
  expect vapor(one) == "Vapor 40 of 130" and one.is_disabled("Undo")
  one.reload()
  expect vapor(one) == "Vapor 40 of 130"
}
