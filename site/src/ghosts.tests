import json
import test_tabs { wait }
import ./rules/fixtures { spots }
import ./rules/journal { Journal }
import ./rules/sky { Spot }
import ./rules/vector { Vector }
import ./rules/weather { Weather }
import ./player { blow, color, colors, draw, draw_stem, draw_strays, ghosts, is_mint, open_game }
import ./player { open_sky }
import ./stored { Logged, journal_key, store_journal }

with test_tabs

test "ghosts show where earlier attempts began and ended, in their own sky only" {
  tab = open_game()
  clear_sky = color(tab, 406.0, 52.0)
  draw_stem(tab)
  draw_strays(tab)
  blow(tab)
  tab.click("Try again")
  expect is_mint(color(tab, 236.0, 189.0)) and not is_mint(color(tab, 100.0, 60.0))
  expect color(tab, 102.7, 60.0).r > 150 and color(tab, 406.0, 52.0).r > clear_sky.r + 15

  draw_strays(tab)
  blow(tab)
  tab.click("Try again")
  expect ghosts(tab) == ["-3", "7"] and is_mint(color(tab, 236.0, 189.0))
  open_sky(tab, "Thermal")
  expect ghosts(tab).is_empty() and not is_mint(color(tab, 236.0, 189.0))
}

test "a flight that's called off leaves no ghost" {
  tab = open_game()
  draw_strays(tab)
  tab.click("Let the wind blow")
  wait(1s)
  open_sky(tab, "Thermal")
  wait(4s)
  expect ghosts(tab).is_empty()
  open_sky(tab, "First Light")
  expect ghosts(tab).is_empty()
}

test "two windows add to the same logbook" {
  (one, other) = (open_game(), open_game())
  draw_stem(one)
  one.click("Let the wind blow")
  other.click("Clear")
  draw_strays(other)
  wait(1s)
  blow(other)
  expect ghosts(one) == ["-3", "10"] and ghosts(other) == ["-3", "10"]
}

test "the largest sky can be flown with a full set of ghosts" {
  set_time_limit(2m)
  puzzle = Weather.night.puzzle()
  var saved = Journal()
  for shift in 0..5 {
    saved.record(
      puzzle,
      puzzle.level.answer.filter_map(puff => Spot.at(puff.x + 6 * shift, puff.y)),
    )
  }

  tab = open_game("/?sky=night")
  tab.store(:local, journal_key, json.encode(saved))
  tab.reload()
  expect ghosts(tab).size == 5 and ghosts(tab)[4] == "112"
  tab.click("Improve")
  blow(tab)
  expect ghosts(tab).size == 5 and ghosts(tab)[0] == "112"
  expect tab.is_visible("That was the day’s last balloon. Try a greeting of your own!")
}

test "each of the last five drawings is painted, and the one before them is gone" {
  set_time_limit(2m)
  tab = open_game()
  tab.set_reduced_motion(true)
  starts = List.filled_by(6, i => Vector { x: 100.0, y: 40.0 + 20.0 * F64(i) })
  clear_sky = colors(tab, starts)
  for flown in 1..=6 {
    draw(tab, [(100, 20 + 20 * flown)])
    blow(tab)
    tab.click("Try again")
    for i, seen in colors(tab, starts) { expect (seen != clear_sky[i]) == (flown - 5 <= i < flown) }
  }
}

test "if another window's flight takes this one's place, its ghost is the one that's painted" {
  tab = open_game()
  draw_stem(tab)
  blow(tab)
  tab.click("Try again")
  expect is_mint(color(tab, 236.0, 189.0))
  store_journal(tab, [Logged { recent: [spots([(100, 60)])], flights: 1 }])
  expect ghosts(tab) == ["-1"] and not is_mint(color(tab, 236.0, 189.0))
}

test "the ghosts that are painted are the ones that are saved, however those came to change" {
  tab = open_game()
  tab.set_reduced_motion(true)
  starts = List.filled_by(3, i => Vector { x: 100.0, y: 40.0 + 20.0 * F64(i) })
  clear_sky = colors(tab, starts)

  // Each of these lists the rows that have a ghost.
  saves: List<List<Int>> = [[0], [1], [1, 2], [1, 0], [], [2]]
  for rows in saves {
    store_journal(tab, [Logged { recent: rows.map(row => spots([(100, 40 + 20 * row)])) }])
    for row, seen in colors(tab, starts) { expect (seen != clear_sky[row]) == rows.has(row) }
  }
}
