import test_tabs { BrowserTab, css }
import ./rules/vector { Vector }
import ./rules/weather { Puzzle, Weather }
import ./player { blow, canvas, colors, draw, draw_stem, draw_strays, draw_traced_strokes }
import ./player { open_game, open_sky, sum, vapor }

with test_tabs

// A cross is red at its middle and along its arms, which reach further than a dot does.
const on_a_cross = [Vector {}, Vector { x: 4.5, y: 4.5 }, Vector { x: -4.5, y: 4.5 }]

fn crossed(tab: BrowserTab, dots: [Vector]) -> List<Vector> {
  seen = colors(tab, dots.flat_map(dot => on_a_cross.map(offset => dot + offset)))
  var found = List<Vector>()
  for i, dot in dots {
    if seen[3 * i..3 * i + 3].all(it => it.r > 240 and it.g < 90 and it.b < 90) { found.push(dot) }
  }

  found
}

test "the one dot that ZOE's strokes miss is crossed, until a flight covers it" {
  set_time_limit(3m)
  level = Puzzle(:night, "ZOE").level
  tab = open_game("/?sky=night&greeting=ZOE")
  draw_traced_strokes(tab, level)
  blow(tab)
  expect sum(tab) == "49 of 50 dots − 0 stray puffs = 49"
  tab.click("Touch up")
  [missed] = crossed(tab, level.dots) else panic("just one dot should be crossed")
  expect missed.distance_to(level.forecast.wind.carry(Vector { x: 318.0, y: 456.0 }, 150)) < 18.0
  expect tab.texts(css(".missed")) == ["Red crosses mark what your last flight missed: 1 dot."]

  draw(tab, [(318, 456)])
  blow(tab)
  tab.click("Touch up")
  expect crossed(tab, level.dots).is_empty() and tab.count(css(".missed")) == 0
}

test "the crosses are the last flight's, and stay while its drawing is being worked on" {
  set_time_limit(3m)
  dots = Weather.dawn.puzzle().level.dots
  tab = open_game()
  draw_stem(tab)
  blow(tab)
  tab.click("Improve")
  expect crossed(tab, dots) == dots[10..]
  open_sky(tab, "Thermal")
  expect tab.count(css(".missed")) == 0
  open_sky(tab, "First Light")
  expect tab.has_text(css(".missed"), ": 31 dots.")

  // This flight is worse than the best, which Improve then puts in its place.
  tab.click("Clear")
  draw_strays(tab)
  blow(tab)
  tab.press_in(canvas, "t")
  expect tab.has_text(css(".missed"), ": 41 dots.")
  tab.click("Improve")
  expect tab.count(css(".missed")) == 0

  blow(tab)
  tab.click("Try again")
  expect crossed(tab, dots).is_empty()
}

test "the crosses outlast Clear, but not another window's drawing or a reload" {
  set_time_limit(2m)
  dots = Weather.dawn.puzzle().level.dots
  tab = open_game()
  draw_stem(tab)
  blow(tab)
  for label in ["Touch up", "Clear"] { tab.click(label) }
  expect tab.texts(css(".missed")) == ["Red crosses mark what your last flight missed: 31 dots."]
  tab.click("Undo")

  draw_strays(open_game())
  expect vapor(tab) == "Vapor 104 of 130" and tab.is_disabled("Undo")
  expect crossed(tab, dots).is_empty() and tab.count(css(".missed")) == 0
  blow(tab)
  tab.click("Touch up")
  expect crossed(tab, dots).size == 31 and tab.has_text(css(".missed"), ": 31 dots.")
  tab.reload()
  expect crossed(tab, dots).is_empty() and tab.count(css(".missed")) == 0
  expect vapor(tab) == "Vapor 104 of 130"
}

fn tool(tab: BrowserTab) -> Text { tab.texts(css("[aria-pressed=true]")).join("") }

test "the eraser stays in hand after Touch up and Improve, but not after a look at another sky" {
  tab = open_game()
  draw_stem(tab)
  tab.click("Erase")
  blow(tab)
  for label in ["Touch up", "Improve"] {
    tab.click(label)
    expect tool(tab) == "Erase"
  }

  for title in ["Thermal", "First Light"] {
    open_sky(tab, title)
    expect tool(tab) == "Draw"
  }

  expect vapor(tab) == "Vapor 107 of 130"
}

test "Try again hands back the pen" {
  tab = open_game()
  draw_stem(tab)
  tab.click("Erase")
  blow(tab)
  tab.click("Try again")
  expect tool(tab) == "Draw"
}
