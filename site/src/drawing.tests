import test_tabs
import ./player { canvas, color, draw, is_cloud, move_to, on_screen, open_game, open_sky, vapor }

with test_tabs

test "a stroke leaves cloud where it's drawn, and costs a puff for every ten pixels" {
  tab = open_game()
  expect vapor(tab) == "Vapor 130 of 130" and not is_cloud(color(tab, 150.0, 100.0))
  draw(tab, [(100, 100), (202, 100)])
  expect vapor(tab) == "Vapor 119 of 130" and is_cloud(color(tab, 150.0, 100.0))

  // Moving with the button up draws nothing.
  move_to(tab, 300, 300)
  expect vapor(tab) == "Vapor 119 of 130"
}

test "a stroke stops where the vapor runs out" {
  tab = open_game()
  draw(tab, [(50, 50), (950, 50), (950, 100), (50, 100)])
  expect vapor(tab) == "Out of vapor"
  expect is_cloud(color(tab, 620.0, 100.0)) and not is_cloud(color(tab, 580.0, 100.0))
}

test "a stroke that leaves the sky costs nothing there, and goes on when it comes back" {
  tab = open_game()
  draw(tab, [(965, 100), (1065, 100), (1065, 200), (963, 200)])
  expect vapor(tab) == "Vapor 122 of 130"
}

test "erasing and clearing give vapor back, and Undo takes back one thing at a time" {
  tab = open_game()
  expect tab.is_disabled("Undo") and tab.is_disabled("Clear")
  draw(tab, [(100, 100), (202, 100)])
  tab.click("Erase")
  draw(tab, [(145, 40), (145, 160)])
  expect vapor(tab) == "Vapor 123 of 130" and not is_cloud(color(tab, 145.0, 100.0))

  // This rubs nothing out, so it isn't a step to undo.
  draw(tab, [(500, 400)])
  tab.click("Clear")
  expect vapor(tab) == "Vapor 130 of 130"
  for left in [123, 119, 130] {
    tab.click("Undo")
    expect vapor(tab) == "Vapor {left} of 130"
  }

  expect tab.is_disabled("Undo")
}

test "a second finger doesn't disturb a stroke, and a canceled touch leaves nothing" {
  tab = open_game(has_touch: true)
  at = on_screen(tab, 1.0)
  tab.finger_down(canvas, 100.0 * at, 100.0 * at)
  tab.finger_down(canvas, 700.0 * at, 400.0 * at, finger: 2)
  tab.finger_move(canvas, 800.0 * at, 400.0 * at, finger: 2)
  tab.finger_up(finger: 2)
  tab.finger_move(canvas, 202.0 * at, 100.0 * at)
  expect vapor(tab) == "Vapor 119 of 130"
  tab.cancel_touch()
  expect vapor(tab) == "Vapor 130 of 130" and tab.is_disabled("Undo")
}

test "each sky keeps its own drawing, and Undo doesn't reach into another" {
  tab = open_game()
  draw(tab, [(100, 100), (202, 100)])
  open_sky(tab, "Crosswind")
  expect vapor(tab) == "Vapor 200 of 200" and tab.is_disabled("Undo")
  open_sky(tab, "First Light")
  expect vapor(tab) == "Vapor 119 of 130"
}

test "a right click draws nothing" {
  tab = open_game()
  tab.right_click(canvas)
  expect vapor(tab) == "Vapor 130 of 130"
}
