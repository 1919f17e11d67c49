// A window that has been left open shows the drawing that was last kept by any window.
import random
import test_tabs { BrowserTab, becomes_true, css, wait }
import ./rules/sky { Spot }
import ./player { draw, draw_hi, draw_stem, draw_strays, move_to, open_game, open_sky, sum, vapor }
import ./stored { drawing_text, store_drawing, stored_drawing }

with test_tabs

test "a window that was left open has the newer drawing, whichever sky it was on" {
  set_time_limit(3m)
  one = open_game()
  draw_strays(one)
  one.reload()
  open_sky(one, each("First Light", "Crosswind"))
  one.hide()
  other = open_game()
  other.click("Clear")
  draw_hi(other)
  other.close()

  one.show()
  open_sky(one, "First Light")
  expect vapor(one) == "Vapor 40 of 130"
  draw(one, [(700, 100)])
  expect vapor(one) == "Vapor 39 of 130"
  one.click("Undo")
  expect vapor(one) == "Vapor 40 of 130" and one.is_disabled("Undo")
  one.reload()
  expect vapor(one) == "Vapor 40 of 130"
}

type Step = tap | clear | undo | reload | look_away

// What a window should have: the drawing that it last showed, and the ones that Undo goes back to.
data Model { shown: List<Spot> = [], earlier: List<List<Spot>> = [], is_away: Bool = false }

fn Model.look_at(edit self, kept: [Spot]) {
  if not @is_away and @shown != kept { self = Model { shown: kept } }
}

test "whatever two windows do in turn, each shows the kept drawing, and only a change changes it" {
  set_time_limit(4m)
  var rng = random.new(26)
  tabs = [open_game(), open_game()]
  var models = [Model {}, Model {}], kept = List<Spot>()
  for turn in 0..50 {
    (window, step) =
      (rng.below(2), [Step.tap, :tap, :clear, :undo, :reload, :look_away][rng.below(6)])
    tab = tabs[window]
    edit model = models[window]
    if model.is_away { open_sky(tab, "First Light") }
    model.is_away = false
    model.look_at(kept)
    match step {
      :tap => {
        draw(tab, [(100 + 10 * turn, 100)])
        model.earlier.push(kept)
        kept.push(Spot { x: 100 + 10 * turn, y: 100 })
      }
      :clear => if not kept.is_empty() {
        tab.click("Clear")
        model.earlier.push(kept)
        kept = []
      }
      :undo => if model.earlier.pop() is some(earlier) {
        tab.click("Undo")
        kept = earlier
      }
      :reload => {
        tab.reload()
        model.earlier = []
      }
      :look_away => {
        open_sky(tab, "Crosswind")
        model.is_away = true
      }
    }

    model.shown = kept
    expect (stored_drawing(tab) else drawing_text([])) == drawing_text(kept)
    for i, each_tab in tabs {
      models[i].look_at(kept)
      if models[i].is_away { continue }
      expect vapor(each_tab) == "Vapor {130 - kept.size} of 130"
      expect each_tab.is_disabled("Undo") == models[i].earlier.is_empty()
    }
  }
}

fn keep_in_another_window(tab: BrowserTab) {
  store_drawing(tab, List.filled(50, Spot { x: 700, y: 100 }))
  wait(250ms)
}

test "a flight isn't disturbed by a newer drawing, and no way out of it loses that" {
  set_time_limit(3m)
  way_out = each("Touch up", "Try again", "Improve", "Crosswind")
  tab = open_game()
  draw_stem(tab)
  tab.click("Let the wind blow")
  keep_in_another_window(tab)
  expect vapor(tab) == "Vapor 107 of 130" and tab.is_visible("Here they come…")
  expect becomes_true(6s, () => sum(tab) == "10 of 41 dots − 0 stray puffs = 10")
  expect vapor(tab) == "Vapor 107 of 130"

  if way_out == "Crosswind" { open_sky(tab, way_out) } else { tab.click(way_out) }
  open_sky(tab, "First Light")
  if way_out == "Improve" {
    expect vapor(tab) == "Vapor 107 of 130" and tab.has_text(css(".missed"), ": 31 dots.")
    tab.click("Undo")
  } else {
    expect tab.count(css(".missed")) == 0
  }

  expect vapor(tab) == "Vapor 80 of 130" and tab.is_disabled("Undo")
  tab.reload()
  expect vapor(tab) == "Vapor 80 of 130"
}

test "a stroke that's under way isn't disturbed, and wins unless it changes nothing" {
  set_time_limit(2m)
  (tool, during, after) = each(("Draw", 116, 116), ("Erase", 127, 80))
  tab = open_game()
  draw_strays(tab)
  tab.click(tool)
  move_to(tab, 100, 300)
  tab.pointer_down()
  keep_in_another_window(tab)
  move_to(tab, 202, 300)
  expect vapor(tab) == "Vapor {during} of 130"
  tab.pointer_up()
  expect vapor(tab) == "Vapor {after} of 130"
  tab.reload()
  expect vapor(tab) == "Vapor {after} of 130"
}
