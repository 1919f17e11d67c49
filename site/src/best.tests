// The best flight: its score, its stars, its loop and Improve.
import test_tabs { BrowserTab, css, wait }
import ./player { best, blow, color, draw_hi, draw_stem, draw_strays, fly_afresh, ghosts, is_cloud }
import ./player { open_game, open_sky, vapor }

with test_tabs

const show = css("dialog canvas")

test "the best attempt loops, and not the latest" {
  tab = open_game()
  expect tab.is_visible("Like this") and best(tab).is_empty()
  fly_afresh(tab, draw_stem)
  fly_afresh(tab, draw_strays)
  expect best(tab) == ["Your best: 10 of 41"]

  // A loop takes 8.4 seconds, and is held from 4.4 to 6.9. Each look takes a quarter of a second.
  tab.click("Watch and share")
  wait(4750ms)
  expect is_cloud(color(tab, 554.0, 203.0, on: show))
  expect not is_cloud(color(tab, 410.0, 46.0, on: show))
  wait(3750ms)
  expect is_cloud(color(tab, 236.0, 188.0, on: show))
  expect not is_cloud(color(tab, 554.0, 203.0, on: show))
  tab.click("Close")
  open_sky(tab, "Thermal")
  expect tab.is_visible("Your best attempt at this greeting will loop here.")
}

test "Improve puts the best drawing back on the easel, and Undo takes it off" {
  tab = open_game()
  fly_afresh(tab, draw_stem)
  fly_afresh(tab, draw_strays)
  tab.click("Improve")
  expect vapor(tab) == "Vapor 107 of 130" and tab.is_visible("Tick 0")
  tab.click("Undo")
  expect vapor(tab) == "Vapor 127 of 130"
}

test "Improve waits for a flight to end, so that it can't call off a new best" {
  tab = open_game()
  draw_strays(tab)
  blow(tab)
  tab.click("Try again")
  draw_stem(tab)
  tab.click("Let the wind blow")
  expect tab.is_disabled("Improve")
  wait(4s)
  expect tab.is_enabled("Improve") and best(tab) == ["Your best: 10 of 41"]
}

test "for someone who prefers less motion, the small loop holds still at the greeting" {
  tab = open_game()
  tab.set_reduced_motion(true)
  wait(500ms)
  expect is_cloud(color(tab, 554.0, 203.0, on: css(".best canvas")))
}

test "the small loop plays over and over, without being asked" {
  tab = open_game()
  draw_stem(tab)
  blow(tab)

  // It began as the flight ended, so these looks are at about 1, 5.5, 9.4 and 13.9 seconds.
  for (pause, is_held) in [(500ms, false), (4s, true), (3400ms, false), (4s, true)] {
    wait(pause)
    expect is_cloud(color(tab, 554.0, 203.0, on: css(".best canvas"))) == is_held
    expect is_cloud(color(tab, 235.0, 187.0, on: css(".best canvas"))) != is_held
  }
}

fn first_sky_stars(tab: BrowserTab) -> Text? {
  tab.attribute(css("[role=tab]:first-child .stars"), "aria-label")
}

test "stars go by the best attempt, and outlast a reload along with the ghosts" {
  tab = open_game()
  expect tab.texts(css(".goals li")) == ["★★★ 15", "★★★ 27", "★★★ 37"]
  expect first_sky_stars(tab) == "0 of 3 stars"
  draw_hi(tab)
  blow(tab)
  tab.click("Try again")
  draw_strays(tab)
  blow(tab)
  tab.reload()
  expect first_sky_stars(tab) == "3 of 3 stars" and ghosts(tab) == ["-3", "41"]
}
