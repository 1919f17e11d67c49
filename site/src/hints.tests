import test_tabs { BrowserTab, css }
import ./rules/level { Level, Trace }
import ./rules/score
import ./rules/sky { Spot }
import ./rules/vector { Vector }
import ./rules/weather { Puzzle, Weather }
import ./player { blow, canvas, color, colors, draw, draw_strays, draw_traced_strokes, is_gold }
import ./player { move_to, on_screen, open_game, open_sky, sum, vapor }
import ./stored { Logged, journal_text, open_with, store_journal }

with test_tabs

// Whether a hint's pale band passes through a point. It's redder than the sky just beside it.
fn is_hinted(tab: BrowserTab, x: F64, y: F64) -> Bool {
  color(tab, x + 5.0, y).r > color(tab, x + 16.0, y + 16.0).r + 20
}

test "the feather lands where a puff would, and its ring is gold if that's on a dot" {
  tab = open_game()

  // From here a puff reaches the top left dot, which is at 554, 175.
  move_to(tab, 236, 189)
  expect is_gold(color(tab, 536.4, 175.0))
  move_to(tab, 100, 60)
  expect not is_gold(color(tab, 536.4, 175.0))
  expect color(tab, 382.0, 48.0).b > 200 and color(tab, 400.0, 45.0).r > 230
}

test "the first sky gives one letter away, and a flight earns the next" {
  tab = open_game()
  expect is_hinted(tab, 208.0, 251.0) and not is_hinted(tab, 412.0, 234.0)
  expect tab.is_disabled("Your next flight earns a hint")
  draw_strays(tab)
  blow(tab)
  tab.click("Try again")
  tab.click("Show where a letter starts")
  expect is_hinted(tab, 412.0, 234.0) and tab.is_disabled("Every letter is shown")
}

test "a hint is earned in its own sky, one for each flight" {
  tab = open_game()
  open_sky(tab, "Crosswind")
  draw_strays(tab)
  blow(tab)
  tab.click("Try again")
  tab.click("Show where a letter starts")
  expect tab.is_disabled("Your next flight earns a hint")
  open_sky(tab, "Two Sisters")
  expect tab.is_disabled("Your next flight earns a hint")
  expect tab.has_text(css(".briefing"), "Here the feather shows only 80% of the flight.")
}

test "in a later sky, the feather stops short" {
  tab = open_game("/?sky=night")

  // Along the top there's only the breeze, of 14 pixels a second. 60% of the flight is 3 seconds.
  move_to(tab, 480, 20)
  expect color(tab, 522.0, 17.0).r > 230 and color(tab, 550.0, 17.0).r < 150
}

test "the hint for an exclamation mark shows where its dot starts" {
  tab = open_with(journal_text([Logged { puzzle: "dusk:AHOY!", flights: 5 }]))
  tab.set_reduced_motion(true)
  open_sky(tab, "Whirlpool")
  before = color(tab, 334.0, 487.0)
  for _ in 0..5 { tab.click("Show where a letter starts") }
  expect tab.is_disabled("Every letter is shown") and color(tab, 334.0, 487.0).g > before.g + 15
}

// The dots are painted over the hints, so this is where each stroke is furthest from them.
fn clearest_places(trace: Trace, dots: [Vector]) -> List<Vector> {
  trace.strokes.filter_map(stroke => stroke.max_by(point => {
    dots.map(dot => dot.distance_to(point).to_int_clamped()).min() else 0
  }))
}

test "every stroke of every letter is painted when its hint is asked for" {
  set_time_limit(2m)
  tab = open_game()
  tab.set_reduced_motion(true)
  for greeting in ["ABCDEF", "GHIJKL", "MNOPQR", "STUVWX", "YZ?!"] {
    puzzle = Puzzle(:night, greeting)
    store_journal(tab, [Logged { puzzle: puzzle.key(), flights: 6 }])
    tab.visit("/?sky=night&greeting={greeting}")
    for trace in puzzle.level.traces {
      places = clearest_places(trace, puzzle.level.dots)
      before = colors(tab, places)
      tab.click("Show where a letter starts")
      for i, seen in colors(tab, places) { expect seen.r > before[i].r + 15 }
    }
  }
}

test "the feather's ring isn't gold where a puff would just miss" {
  tab = open_game()
  tab.point_at(canvas, on_screen(tab, 240.4), on_screen(tab, 170.4))
  top_of_ring = colors(tab, [138.8, 139.3, 139.8].map(y => Vector { x: 550.0, y }))
  tab.pointer_down()
  tab.pointer_up()
  blow(tab)
  expect sum(tab) == "0 of 41 dots − 1 stray puff = -1" and not top_of_ring.any(is_gold)
}

const nudge = Vector { x: 0.4, y: 0.4 }

// A pixel whose puff hits or strays, as asked, though one from a nudge away would do the opposite.
fn borderline(level: Level, is_hit: Bool) -> Spot {
  for start in level.answer {
    for aside in -25..=25 {
      spot = Spot.at(start.x + aside, start.y) else continue
      nudged = level.forecast.wind.carry(spot.point() + nudge, level.forecast.arrival)
      if score.is_stray(level.forecast.landing(spot), level.dots) != is_hit
          and score.is_stray(nudged, level.dots) == is_hit {
        return spot
      }
    }
  }

  panic("a dot's reach has to end somewhere")
}

test "in each sky that has a ring, it's gold just when the puff would hit" {
  set_time_limit(2m)
  tab = open_game()
  for weather in Weather.all.filter(weather => weather.sight == 100) {
    open_sky(tab, weather.title)
    level = weather.puzzle().level
    for is_hit in [true, false] {
      spot = borderline(level, is_hit)
      pointer = spot.point() + nudge
      tab.point_at(canvas, on_screen(tab, pointer.x), on_screen(tab, pointer.y))

      // This looks across the ring, on the side that's away from the nearest dot.
      landing = level.forecast.landing(spot)
      dot = level.dots.min_by(dot => dot.distance_to(landing).to_int_clamped()) else landing
      ring = [17.5, 18.0, 18.5].map(out => landing.toward(dot, -out / landing.distance_to(dot)))
      expect colors(tab, ring).any(is_gold) == is_hit
    }
  }
}

// Whether a pink ring is painted around a point.
fn is_ringed(tab: BrowserTab, x: F64, y: F64) -> Bool {
  around = [(7.0, 0.0), (-7.0, 0.0), (0.0, 7.0), (0.0, -7.0)]
  colors(tab, around.map(((across, down)) => Vector { x: x + across, y: y + down }))
    .all(seen => seen.r > 200 and seen.g < 160 and seen.b > 190)
}

const ring_advice = "Add one more puff in each pink ring."

test "ZOE can be written in full from its hints, whose extra puff shows over the cloud" {
  set_time_limit(3m)
  tab = open_with(journal_text([Logged { puzzle: "night:ZOE", flights: 3 }]))
  tab.visit("/?sky=night&greeting=ZOE")
  for _ in 0..3 { tab.click("Show where a letter starts") }
  draw_traced_strokes(tab, Puzzle(:night, "ZOE").level)
  expect vapor(tab) == "Vapor 255 of 400" and is_ringed(tab, 318.0, 456.0)
  draw(tab, [(318, 456)])
  blow(tab)
  expect sum(tab) == "50 of 50 dots − 0 stray puffs = 50"
}

test "an extra puff is shown with its own letter's hint" {
  tab = open_with(journal_text([Logged { puzzle: "night:WXYZ?!", flights: 2 }]))
  tab.visit("/?sky=night&greeting=WXYZ%3F!")
  tab.click("Show where a letter starts")
  expect not is_ringed(tab, 336.0, 463.0) and not tab.is_visible(ring_advice)
  tab.click("Show where a letter starts")
  expect is_ringed(tab, 336.0, 463.0) and tab.is_visible(ring_advice)
  draw(tab, [(336, 463)])
  blow(tab)
  expect sum(tab) == "2 of 82 dots − 0 stray puffs = 2"
}
