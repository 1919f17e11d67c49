// Nothing that the player has drawn is lost, unless they take it away themselves.
import test_tabs { BrowserTab, css, wait }
import ./rules/sky { Spot }
import ./player { blow, canvas, draw, draw_stem, draw_strays, open_game, open_sky, sum, vapor }
import ./stored { drawing_key, drawing_text, stored_drawing }

with test_tabs

// Every way to change the drawing. Made in this order, each leaves so much of First Light's vapor.
table Change | left: Int {
  stroke     | 119
  erase      | 123
  try_again  | 130
  arrow_keys | 128
  improve    | 123
  clear      | 130
}

fn make(tab: BrowserTab, change: Change) {
  match change {
    :stroke => draw(tab, [(100, 100), (202, 100)])
    :erase => {
      tab.click("Erase")
      draw(tab, [(145, 100)])
    }
    :try_again => {
      blow(tab)
      tab.click("Try again")
    }
    :arrow_keys => {
      tab.focus(canvas)
      tab.key_down("shift")
      tab.press("left")
      tab.key_up("shift")
    }
    :improve => tab.click("Improve")
    :clear => tab.click("Clear")
  }

  expect vapor(tab) == "Vapor {change.left} of 130"
}

test "every change can be undone in turn, whatever is done in another sky meanwhile" {
  set_time_limit(2m)
  tab = open_game()
  for change in Change.all { make(tab, change) }
  for change in reverse Change.all {
    open_sky(tab, "Thermal")
    draw(tab, [(100, 60)])
    open_sky(tab, "First Light")
    expect vapor(tab) == "Vapor {change.left} of 130" and tab.is_enabled("Undo")
    tab.click("Undo")
  }

  expect vapor(tab) == "Vapor 130 of 130" and tab.is_disabled("Undo")
  open_sky(tab, "Thermal")
  tab.click("Undo")
  expect vapor(tab) == "Vapor 225 of 230"
}

test "a drawing that Improve has replaced can be brought back after a look at another sky" {
  tab = open_game()
  draw_strays(tab)
  blow(tab)
  tab.click("Try again")
  draw_stem(tab)
  tab.click("Improve")
  open_sky(tab, "Thermal")
  open_sky(tab, "First Light")
  expect tab.is_enabled("Undo")
  tab.click("Undo")
  expect vapor(tab) == "Vapor 107 of 130"
}

test "a drawing outlasts a reload, before its flight or in the middle of it" {
  tab = open_game()
  draw_stem(tab)
  tab.reload()
  expect vapor(tab) == "Vapor 107 of 130"
  tab.click("Let the wind blow")
  wait(1s)
  tab.reload()
  blow(tab)
  expect sum(tab) == "10 of 41 dots − 0 stray puffs = 10"
}

test "after every kind of change, and after Undo, a reload leaves the drawing as it was" {
  set_time_limit(2m)
  tab = open_game()
  for change in Change.all {
    make(tab, change)
    tab.reload()
    expect vapor(tab) == "Vapor {change.left} of 130"
  }

  draw_strays(tab)
  draw_stem(tab)
  tab.click("Undo")
  tab.reload()
  expect vapor(tab) == "Vapor 127 of 130"
}

test "each puzzle's drawing is there on the next visit, whichever window made it" {
  set_time_limit(2m)
  (one, other) = (open_game(), open_game("/?sky=dawn&greeting=BO"))
  draw_stem(one)
  draw_strays(other)
  open_sky(one, "Thermal")
  draw(one, [(100, 60)])
  one.close()
  other.close()

  tab = open_game("/?sky=dawn&greeting=BO")
  expect vapor(tab) == "Vapor 127 of 130"
  for (title, left) in [
    ("Thermal", "229 of 230"), ("Crosswind", "200 of 200"), ("First Light", "107 of 130"),
  ] {
    open_sky(tab, title)
    expect vapor(tab) == "Vapor {left}"
  }
}

test "two windows in one puzzle work on the same drawing" {
  set_time_limit(2m)
  (one, other) = (open_game(), open_game())
  draw_stem(one)
  draw_strays(other)
  open_sky(one, "Thermal")
  open_sky(one, "First Light")
  expect vapor(one) == "Vapor 104 of 130" and vapor(other) == "Vapor 104 of 130"
  one.reload()
  expect vapor(one) == "Vapor 104 of 130"
}

test "a drawing that can't be saved stays on the easel, and is saved once there's room" {
  tab = open_game()
  tab.set_storage_full(true)
  draw_stem(tab)
  wait(3s)
  expect tab.has_text(css("body"), "Your changes couldn't be saved on this device.")
  expect vapor(tab) == "Vapor 107 of 130" and tab.is_enabled("Undo")
  open_sky(tab, "Thermal")
  open_sky(tab, "First Light")
  expect vapor(tab) == "Vapor 107 of 130"

  tab.set_storage_full(false)
  draw(tab, [(700, 100)])
  tab.reload()
  expect vapor(tab) == "Vapor 106 of 130"
}

fn open_with_kept(text: Str) -> BrowserTab {
  tab = open_game()
  tab.store_file(drawing_key(), text.bytes)
  tab.reload()
  tab
}

test "a kept drawing with too many puffs is shown as far as the vapor goes, and isn't changed" {
  too_many = drawing_text(List.filled(131, Spot { x: 100, y: 60 }))
  tab = open_with_kept(too_many)
  expect vapor(tab) == "Out of vapor" and tab.is_disabled("Undo")
  expect stored_drawing(tab) == too_many
  blow(tab)
  expect sum(tab) == "0 of 41 dots − 130 stray puffs = -130"
}

test "a damaged drawing opens as a blank sky, and is left as it is until another is drawn" {
  damaged = `{"puffs":[{"x":100,"y":60},{"x":-4,"y":9}]}`
  tab = open_with_kept(damaged)
  expect vapor(tab) == "Vapor 130 of 130" and stored_drawing(tab) == damaged
  draw_strays(tab)
  tab.reload()
  expect vapor(tab) == "Vapor 127 of 130"
}
