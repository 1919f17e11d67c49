import test_tabs { BrowserTab, css, wait }
import ./rules/fixtures { spots }
import ./rules/vector { Vector }
import ./rules/weather { Weather }
import ./player { canvas, color, colors, draw, draw_strays, is_cloud, move_to, open_game, open_sky }
import ./player { sum, vapor }
import ./stored { drawing_text, stored_drawing }

with test_tabs

test "the arrow keys move the pen from the middle of the sky, and Shift draws" {
  tab = open_game()
  tab.focus(canvas)
  for _ in 0..3 { tab.press("up") }
  expect vapor(tab) == "Vapor 130 of 130"
  tab.key_down("shift")
  for _ in 0..4 { tab.press("left") }
  tab.key_up("shift")
  expect vapor(tab) == "Vapor 125 of 130" and is_cloud(color(tab, 480.0, 269.0))
  tab.click("Undo")
  expect vapor(tab) == "Vapor 130 of 130"
}

test "a whole attempt can be made with the shortcuts" {
  tab = open_game()
  draw_strays(tab)
  tab.press("w")
  for key in ["ctrl+z", "r", "t", "w"] { tab.press(key) }
  wait(4s)
  expect sum(tab) == "0 of 41 dots − 3 stray puffs = -3"
  tab.press("t")
  expect vapor(tab) == "Vapor 127 of 130" and sum(tab) == ""
  tab.press("e")
  expect tab.texts(css("[aria-pressed=true]")) == ["Erase"]
  tab.press("ctrl+z")
  expect vapor(tab) == "Vapor 130 of 130"
}

test "a key that's pressed in mid-stroke ends the stroke" {
  tab = open_game()
  for key in ["ctrl+z", "w"] {
    move_to(tab, 100, 60)
    tab.pointer_down()
    move_to(tab, 122, 60)
    tab.press(key)
    move_to(tab, 300, 60)
    tab.pointer_up()
  }

  wait(4s)
  expect vapor(tab) == "Vapor 127 of 130" and sum(tab) == "0 of 41 dots − 3 stray puffs = -3"
}

test "keys do nothing to the game while a dialog is open" {
  tab = open_game()
  draw_strays(tab)
  tab.click("How to play")
  expect tab.has_text(css("dialog"), "your last 5 drawings stay as ghosts")
  tab.press("w")
  tab.press("escape")
  expect tab.count(css("dialog")) == 0 and tab.is_visible("Let the wind blow")
}

test "a mouse that leaves the sky doesn't move the pen in the middle of a stroke" {
  tab = open_game()
  tab.focus(canvas)
  move_to(tab, 100, 100)
  tab.key_down("shift")
  tab.press("right")
  tab.hover("How to play")
  tab.press("right")
  tab.key_up("shift")
  expect vapor(tab) == "Vapor 127 of 130"
}

test "nothing that another pointer does changes a stroke that's made with the keys" {
  tab = open_game(has_touch: true)
  tab.focus(canvas)
  for _ in 0..20 { tab.press("up") }
  tab.key_down("shift")
  tab.press("right")
  for step in 0..7 {
    match step {
      0 => move_to(tab, 100, 400)
      1 => tab.pointer_down()
      2 => tab.pointer_up()
      3 => tab.hover("How to play")
      4 => tab.tap(canvas)
      5 => tab.finger_down(canvas, 50.0, 50.0)
      else => tab.cancel_touch()
    }

    tab.press("right")
    expect vapor(tab) == "Vapor {127 - step} of 130"
  }

  tab.key_up("shift")
  expect is_cloud(color(tab, 579.0, 99.0))
}

const sides = [Vector { x: 1.0 }, Vector { x: -1.0 }, Vector { y: 1.0 }, Vector { y: -1.0 }]

// Whether there's a wide ring around a point, bright for a dark sky and edged dark for a cloud.
fn is_marked(tab: BrowserTab, x: F64, y: F64) -> Bool {
  ring = sides.map(side => Vector { x, y } + side * 12.0)
  edge = sides.map(side => Vector { x, y } + side * 15.5)
  seen = colors(tab, ring + edge)
  seen[..4].all(it => it.r < 150 and it.g > 200 and it.b > 200) and seen[4..].all(it => it.g < 110)
}

test "the pen's place is marked while the keys steer it, and Shift draws from there" {
  tab = open_game("/?sky=night")
  tab.focus(canvas)
  tab.press("left")
  tab.press("up")
  expect is_marked(tab, 490.0, 290.0) and vapor(tab) == "Vapor 400 of 400"
  tab.key_down("shift")
  tab.press("left")
  expect is_marked(tab, 480.0, 290.0) and not is_marked(tab, 490.0, 290.0)
  expect vapor(tab) == "Vapor 398 of 400"
  tab.press("left")
  tab.press("left")
  tab.key_up("shift")
  expect is_marked(tab, 460.0, 290.0) and is_cloud(color(tab, 489.0, 288.0))
}

test "the pen is marked in every sky, with either tool, in clear air and over a cloud" {
  set_time_limit(3m)
  tab = open_game()
  for weather in Weather.all {
    open_sky(tab, weather.title)
    draw(tab, [(100, 100), (160, 100)])

    // These are in clear air, over that cloud, and over the bank of cloud at the sky's foot.
    for (x, y, tool) in [(700, 60, "d"), (130, 100, "d"), (130, 100, "e"), (300, 570, "d")] {
      move_to(tab, x + 10, y)
      tab.press_in(canvas, tool)
      tab.press("left")
      expect is_marked(tab, F64(x), F64(y))
    }
  }
}

test "the mark is gone while the mouse has the pen or the wind blows, and comes back with the keys" {
  set_time_limit(2m)
  tab = open_game()
  draw_strays(tab)
  tab.press_in(canvas, "down")
  expect is_marked(tab, 122.0, 70.0)
  move_to(tab, 300, 100)
  expect not is_marked(tab, 122.0, 70.0) and not is_marked(tab, 300.0, 100.0)
  tab.press("down")
  expect is_marked(tab, 300.0, 110.0)
  tab.press("w")
  expect not is_marked(tab, 300.0, 110.0)
  wait(4s)
  tab.press("t")
  expect is_marked(tab, 300.0, 110.0)
}

test "the keys stop the pen at the sky's edge, and don't draw while Ctrl is held" {
  tab = open_game()
  move_to(tab, 15, 100)
  tab.focus(canvas)
  tab.key_down("shift")
  for _ in 0..5 { tab.press("left") }
  tab.key_up("shift")
  kept = drawing_text(spots([(15, 100), (5, 100), (0, 100)]))
  expect stored_drawing(tab) == kept
  tab.press("ctrl+shift+down")
  expect vapor(tab) == "Vapor 127 of 130" and stored_drawing(tab) == kept
}
