import test_tabs { css }
import ./paint/streamlines { streamlines }
import ./rules/vector { Vector }
import ./rules/weather { Weather }
import ./player { canvas, color, colors, draw, is_cloud, is_gold, open_game, open_sky, vapor }

with test_tabs

test "each sky shows its own greeting in dots" {
  tab = open_game()

  // These are the top left corners of the H in HI, and of the H in HEY.
  expect is_gold(color(tab, 554.4, 175.0)) and not is_gold(color(tab, 418.4, 200.0))
  open_sky(tab, "Crosswind")
  expect is_gold(color(tab, 418.4, 200.0)) and not is_gold(color(tab, 554.4, 175.0))
}

test "the lines that are shown are those of the open sky's wind" {
  tab = open_game()
  _ = color(tab, 0.0, 0.0)
  open_sky(tab, "Whirlpool")

  // Where a line runs steeply, it's paler than the sky that's just beside it.
  around =
    streamlines(Weather.dusk.forecast().wind).flat_map(line => line.chunks(3).map(part => part[0]))
  steep = around.filter(at => 150.0 < at.x < 230.0 and 200.0 < at.y < 380.0)[..6]
  expect steep.count(at => color(tab, at.x, at.y).g > color(tab, at.x + 6.0, at.y).g + 5) >= 5
}

test "the page fits a phone, either way up, and a stroke lands where the finger was" {
  tab = open_game()
  for (width, height) in [(360, 740), (844, 390)] {
    tab.resize(width, height)
    expect not tab.overflows_horizontally(css("html"))
    expect tab.bounding_box(canvas).height <= F64(height)
    draw(tab, [(100, 100), (202, 100)])
    expect vapor(tab) == "Vapor 119 of 130" and is_cloud(color(tab, 151.0, 99.0))
    tab.click("Clear")
  }
}

test "nothing that's clicked or typed at random breaks the page" {
  tab = open_game()
  draw(tab, [(100, 100), (202, 100)])
  tab.run_random_steps(40)
}

test "a sky that's 300 pixels wide is painted down to its foot" {
  tab = open_game()
  tab.resize(316, 700)
  tab.reload()
  expect tab.bounding_box(canvas).width == 300.0
  expect color(tab, 300.0, 520.0).a == 255
}

test "the sky is painted to every edge, at any size and zoom that the page opens at" {
  set_time_limit(2m)
  tab = open_game()
  edges = [(5.0, 5.0), (995.0, 5.0), (5.0, 520.0), (995.0, 520.0), (500.0, 595.0)]

  // Some of these give a canvas the width that it starts with, which is 300 or 1000.
  for (width, pixel_ratio) in [(317, 1.0), (390, 3.0), (516, 2.0), (632, 0.5), (1920, 1.0)] {
    tab.resize(width, 1000, pixel_ratio: pixel_ratio)
    tab.reload()
    expect colors(tab, edges.map(((x, y)) => Vector { x, y })).all(seen => seen.a == 255)
  }
}
