import test_tabs
import ./player { color, is_gold, open_game, open_sky }

with test_tabs

test "each sky shows its own greeting in dots" {
  tab = open_game()

  // These are the top left corners of the H in HI, and of the H in HEY.
  expect is_gold(color(tab, 554.4, 175.0)) and not is_gold(color(tab, 418.4, 200.0))
  open_sky(tab, "Crosswind")
  expect is_gold(color(tab, 418.4, 200.0)) and not is_gold(color(tab, 554.4, 175.0))
}
