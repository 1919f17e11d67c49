import test_tabs { css, wait }
import ./player { blow, color, draw, draw_hi, draw_stem, draw_strays, is_cloud, is_coral, is_gold }
import ./player { canvas, is_wicker, on_screen, open_game, open_sky, sum, vapor }

with test_tabs

test "the score is the dots covered minus the strays, and comes at the announced tick" {
  tab = open_game()
  expect tab.is_visible("Tick 0") and tab.is_visible("Balloon arrives at tick 90")
  draw_stem(tab)
  draw_strays(tab)
  tab.click("Let the wind blow")
  wait(2500ms)
  expect sum(tab) == ""
  wait(1s)
  expect sum(tab) == "10 of 41 dots − 3 stray puffs = 7" and tab.is_visible("Tick 90")
  expect tab.attribute(css(".verdict .stars"), "aria-label") == "0 of 3 stars"

  // High up there's only the breeze, which has taken the first stray 300 right and 12 up.
  expect is_coral(color(tab, 400.0, 48.0)) and not is_coral(color(tab, 100.0, 60.0))
  expect is_cloud(color(tab, 554.0, 203.0)) and not is_cloud(color(tab, 222.0, 220.0))
}

test "a well drawn greeting gets full marks" {
  tab = open_game()
  draw_hi(tab)
  blow(tab)
  expect sum(tab) == "41 of 41 dots − 0 stray puffs = 41"
  expect tab.attribute(css(".verdict .stars"), "aria-label") == "3 of 3 stars"
  tab.click("On to Crosswind")
  expect tab.texts(css("h2")) == ["Write HEY"]
}

test "the same drawing scores the same, at any frame rate and after a spell in the background" {
  tab = open_game()
  draw_stem(tab)
  draw_strays(tab)
  blow(tab)
  first = sum(tab)
  tab.click("Touch up")
  tab.set_frame_rate(7)
  tab.click("Let the wind blow")
  wait(1s)
  tab.hide()
  wait(20s)
  tab.show()
  wait(3s)
  expect sum(tab) == first and first != ""
}

test "rewinding shows the flight again, and leaves the score alone" {
  tab = open_game()
  draw_strays(tab)
  expect tab.is_disabled("Rewind the flight")
  blow(tab)
  tab.type("Rewind the flight", "30")
  expect tab.is_visible("Tick 30") and is_coral(color(tab, 200.0, 56.0))
  expect sum(tab) == "0 of 41 dots − 3 stray puffs = -3"
}

test "nothing can be drawn once the wind has the drawing, and nothing flies without one" {
  tab = open_game()
  expect tab.is_disabled("Let the wind blow")
  draw_strays(tab)
  tab.double_click("Let the wind blow")
  draw(tab, [(100, 300), (300, 300)])
  wait(4s)
  draw(tab, [(100, 300), (300, 300)])
  tab.click("Touch up")
  expect vapor(tab) == "Vapor 127 of 130" and tab.is_visible("Tick 0")
}

test "Try again clears the sky, and Undo brings the drawing back" {
  tab = open_game()
  draw_strays(tab)
  blow(tab)
  tab.click("Try again")
  expect vapor(tab) == "Vapor 130 of 130" and sum(tab) == ""
  tab.click("Undo")
  expect vapor(tab) == "Vapor 127 of 130"
}

test "leaving in mid-flight calls the flight off" {
  tab = open_game()
  draw_strays(tab)
  tab.click("Let the wind blow")
  wait(1s)
  open_sky(tab, "Thermal")
  wait(4s)
  expect sum(tab) == "" and tab.is_visible("Tick 0")
  expect tab.is_visible("Balloon arrives at tick 120")
}

test "the balloon is under the greeting at the announced tick" {
  tab = open_game()
  expect not is_wicker(color(tab, 500.0, 529.0))
  draw_strays(tab)
  blow(tab)
  expect is_wicker(color(tab, 500.0, 529.0))
}

test "a covered dot sparkles, and a missed one is left hollow" {
  tab = open_game()
  draw_stem(tab)
  blow(tab)
  expect is_gold(color(tab, 554.4, 175.0))
  expect not is_gold(color(tab, 656.4, 175.0)) and is_gold(color(tab, 660.9, 175.0))

  // The marks are those of the announced tick, wherever the flight is rewound to.
  tab.type("Rewind the flight", "0")
  expect is_gold(color(tab, 554.4, 175.0))
}

test "the cloud moves with the wind while it blows" {
  tab = open_game()
  draw(tab, [(100, 60)])
  tab.click("Let the wind blow")

  // High up there's only the breeze, which goes 100 right and 4 up in 30 ticks.
  wait(1600ms)
  tick = tab.value("Rewind the flight").to_float() else panic("the clock shows a tick")
  expect 30.0 <= tick <= 50.0
  scale = on_screen(tab, 1.0)
  expect is_cloud(tab.color_at(canvas, (100.0 + tick / 0.3) * scale, (58.0 - tick / 7.5) * scale))
  expect not is_cloud(tab.color_at(canvas, 100.0 * scale, 58.0 * scale))
}

test "each star has its own remark, and the first opens the way to the next sky" {
  set_time_limit(2m)
  stages: List<(List<List<(Int, Int)>>, Int, Text)> = [
    ([[(236, 189), (208, 251), (182, 325), (174, 394)]], 10, "“What a curious cloud.”"),
    (
      [[(336, 187), (305, 242), (277, 304), (265, 361)]],
      19,
      "“Is that cloud trying to say something?”",
    ),
    ([[(193, 287), (289, 272)], [(400, 185), (474, 185)]], 28, "“Look, it’s a greeting!”"),
    (
      [[(437, 185), (412, 234), (385, 285), (370, 331)], [(330, 341), (414, 325)]],
      41,
      "“They wrote it just for us!”",
    ),
  ]

  tab = open_game()
  for (strokes, points, remark) in stages {
    for stroke in strokes { draw(tab, stroke) }
    blow(tab)
    expect sum(tab).ends_with("= {points}") and tab.texts(css(".remark")) == [remark]
    expect tab.is_visible("On to Crosswind") == (points > 10)
    tab.click("Touch up")
  }
}
