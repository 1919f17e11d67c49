// Nothing that the player has drawn is lost, unless they take it away themselves.
import test_tabs
import ./player { blow, draw_stem, draw_strays, open_game, open_sky, vapor }

with test_tabs

test "a drawing that Improve has replaced can be brought back after a look at another sky" {
  tab = open_game()
  draw_strays(tab)
  blow(tab)
  tab.click("Try again")
  draw_stem(tab)
  tab.click("Improve")
  open_sky(tab, "Thermal")
  open_sky(tab, "First Light")
  expect tab.is_enabled("Undo")
  tab.click("Undo")
  expect vapor(tab) == "Vapor 107 of 130"
}
