import test_tabs { BrowserTab, css, open_tab, wait }
import ./rules/fixtures { spots }
import ./rules/postcard
import ./rules/sky { Spot }
import ./rules/weather { Puzzle }
import ./player { blow, color, draw, draw_hi, draw_other_stem, draw_stem, draw_strays, fly_afresh }
import ./player { ghosts, is_cloud, open_game, open_sky, shared_address, vapor }
import ./stored { Logged, choice_key, choice_text, drawing_text, lose_journal, old_spare_key }
import ./stored { old_spare_text, one_good_puff, store_drawing, store_journal, stored_drawing }

with test_tabs

const use = "Use this one"
const use_best = "Use my best"

// In First Light, this ties with `draw_stem`, at 10. It has 21 puffs, where that has 23.
fn draw_tie(tab: BrowserTab) {
  draw_other_stem(tab)
  draw(tab, [(174, 394)])
}

fn copied_link(tab: BrowserTab) -> Text {
  address = shared_address(tab)
  tab.click("Copy link")
  expect (tab.copied() else "").ends_with(address)
  tab.click("Close")
  address
}

fn puffs_in(link: Str) -> List<Spot> {
  postcard.decode(link.cut_text("&cloud=").1 else "") else panic("a link has a drawing")
}

fn shared(tab: BrowserTab) -> List<Spot> { puffs_in(copied_link(tab)) }

// The best is the stem, and the drawing that ties with it has been chosen.
fn open_with_tie_chosen() -> BrowserTab {
  tab = open_game()
  fly_afresh(tab, draw_stem)
  fly_afresh(tab, draw_tie)
  tab.click(use)
  tab
}

test "a tie is offered, and is what's sent only once it's chosen" {
  set_time_limit(3m)
  tab = open_game()
  expect not tab.is_visible(use)
  fly_afresh(tab, draw_stem)
  first_link = copied_link(tab)
  expect not tab.is_visible(use) and puffs_in(first_link).size == 23
  fly_afresh(tab, draw_tie)
  expect tab.is_visible(use) and copied_link(tab) == first_link

  tab.click(use)
  expect not tab.is_visible(use) and ghosts(tab) == ["10", "10"]
  second_link = copied_link(tab)
  expect puffs_in(second_link).size == 21
  tab.close()

  for link in [first_link, second_link] {
    friend = open_tab(link, browser: "friend")
    expect friend.is_visible("They scored 10 of 41.")
    friend.close()
  }
}

test "a choice outlasts a reload, and is what Improve brings back" {
  set_time_limit(2m)
  tab = open_with_tie_chosen()
  chosen = shared(tab)
  tab.reload()
  expect shared(tab) == chosen and chosen.size == 21
  for label in ["Clear", "Improve"] { tab.click(label) }
  expect vapor(tab) == "Vapor 109 of 130"
  blow(tab)
  expect not tab.is_visible(use)
}

test "flying the best again leaves the choice, until that's chosen in its turn" {
  set_time_limit(2m)
  tab = open_with_tie_chosen()
  fly_afresh(tab, draw_stem)
  expect shared(tab).size == 21
  tab.click(use)
  expect shared(tab).size == 23 and not tab.is_visible(use)
  tab.reload()
  expect shared(tab).size == 23
}

test "a new high score takes over from a choice" {
  set_time_limit(2m)
  tab = open_with_tie_chosen()
  fly_afresh(tab, it => {
    draw_stem(it)
    draw_other_stem(it)
  })

  expect ghosts(tab)[0] == "19" and not tab.is_visible(use) and shared(tab).size == 43
  tab.reload()
  expect shared(tab).size == 43
}

test "a choice outlasts its ghost" {
  set_time_limit(3m)
  tab = open_with_tie_chosen()
  for x in 100..=150 by 10 { fly_afresh(tab, it => draw(it, [(x, 60)])) }
  tab.reload()
  expect ghosts(tab) == ["-1", "-1", "-1", "-1", "-1"] and shared(tab).size == 21
}

test "the focus goes on to Watch and share, from a key or a finger" {
  set_time_limit(2m)
  tab = open_game(has_touch: true)
  tab.resize(390, 800)
  fly_afresh(tab, draw_stem)
  fly_afresh(tab, draw_tie)
  tab.focus("Try again")
  tab.press("tab")
  expect tab.is_focused(use) and not tab.overflows_horizontally(css("html"))
  tab.press("space")
  expect tab.is_focused("Watch and share") and tab.count(css("dialog")) == 0
  expect shared(tab).size == 21

  fly_afresh(tab, draw_stem)
  tab.tap(use)
  expect tab.is_focused("Watch and share") and shared(tab).size == 23
}

test "the way on to the next sky doesn't slide under a double click" {
  set_time_limit(2m)
  tab = open_game()
  fly_afresh(tab, draw_hi)
  expect not tab.is_visible("This one loops now.")
  tab.click("Touch up")
  draw_strays(tab)
  blow(tab)
  before = tab.bounding_box("On to Crosswind").y
  tab.click(use)
  expect tab.is_visible("This one loops now.") and tab.bounding_box("On to Crosswind").y == before
}

test "a worse flight can loop, and choosing it changes no score, ghost, hint or drawing" {
  set_time_limit(2m)
  tab = open_game()
  tab.set_reduced_motion(true)
  fly_afresh(tab, draw_hi)
  fly_afresh(tab, draw_strays)

  // The small loop holds still at the arrival. These are on the H's stem, and on the strays.
  clouds = [(554.0, 203.0), (410.0, 46.0)]
  expect clouds.map(((x, y)) => is_cloud(color(tab, x, y, on: css(".best canvas"))))
    == [true, false]
  expect tab.count(css(".chosen")) == 0
  tab.click(use)
  expect clouds.map(((x, y)) => is_cloud(color(tab, x, y, on: css(".best canvas"))))
    == [false, true]
  expect tab.texts(css(".best .points, .chosen"))
    == ["Your best: 41 of 41", "Your choice: -3 of 41"]
  for stars in [".best .stars", "[aria-selected=true] .stars"] {
    expect tab.attribute(css(stars), "aria-label") == "3 of 3 stars"
  }

  expect ghosts(tab) == ["-3", "41"] and vapor(tab) == "Vapor 127 of 130"
  tab.click("Touch up")
  tab.click("Undo")
  expect vapor(tab) == "Vapor 130 of 130"

  // It's the best that has to be beaten, and not the choice.
  fly_afresh(tab, draw_stem)
  expect tab.is_visible(use) and shared(tab).size == 3
}

test "two flights earn two hints, whatever is chosen" {
  set_time_limit(2m)
  tab = open_game("/?sky=noon")
  for x in [100, 110] { fly_afresh(tab, it => draw(it, [(x, 20)])) }
  for label in [use, use_best, "Touch up"] { tab.click(label) }
  for _ in 0..2 { tab.click("Show where a letter starts") }
  expect tab.is_disabled("Your next flight earns a hint")
}

test "windows that choose side by side keep a choice for each greeting in each sky" {
  set_time_limit(3m)
  tabs =
    ["dawn&greeting=HI", "dawn&greeting=BO", "noon&greeting=BO"].map(it => open_game("/?sky={it}"))
  for i, tab in tabs {
    for x in [100, 110 + 10 * i] { fly_afresh(tab, it => draw(it, [(x, 20)])) }
  }

  for done, tab in tabs {
    tab.click(use)
    for i, other in tabs {
      expect shared(other) == [Spot { x: if i <= done { 110 + 10 * i } else { 100 }, y: 20 }]
    }
  }

  // Nor does a high score end another puzzle's choice.
  fly_afresh(tabs[0], draw_stem)
  for tab in tabs { tab.reload() }
  expect tabs.map(tab => shared(tab)[0].x) == [236, 120, 130]
}

test "a link that's on show follows another window's choice, though the score is the same" {
  set_time_limit(2m)
  (one, other) = (open_game(), open_game())
  fly_afresh(one, draw_stem)
  fly_afresh(one, draw_tie)
  expect puffs_in(shared_address(other)).size == 23
  one.click(use)
  wait(1s)
  other.click("Copy link")
  expect puffs_in(other.copied() else "").size == 21
}

test "a choice outlasts the journal, and a flight that beats only what's left of that" {
  set_time_limit(2m)
  tab = open_with_tie_chosen()
  lose_journal(tab)
  tab.reload()
  fly_afresh(tab, draw_strays)
  tab.reload()
  expect shared(tab).size == 21
}

test "a damaged choice leaves the best to loop, and another can be made" {
  set_time_limit(2m)
  tab = open_with_tie_chosen()
  for damaged in [
    `{"puffs":[],"high_score":10}`,
    `{"puffs":[{"x":-4,"y":9}],"high_score":10}`,
    `{`,
  ] {
    tab.store_file(choice_key, damaged.bytes)
    wait(1s)
    expect shared(tab).size == 23
    tab.click(use)
    expect shared(tab).size == 21
  }
}

test "a high score takes over from a choice whose best has been lost" {
  tab = open_game()
  tab.store_file(choice_key, choice_text(spots([(4, 9)]), 41).bytes)
  tab.reload()
  fly_afresh(tab, draw_stem)
  expect not tab.is_visible(use) and shared(tab).size == 23
}

test "a choice that can't be saved still loops, and the player is told" {
  tab = open_game()
  fly_afresh(tab, draw_stem)
  fly_afresh(tab, draw_tie)
  tab.set_storage_full(true)
  tab.click(use)
  wait(1s)
  expect tab.has_text(css("body"), "Your changes couldn't be saved on this device.")
  tab.click("Dismiss")
  expect shared(tab).size == 21
}

test "a second HAPPY BIRTHDAY with full marks is chosen from a phone's keyboard" {
  set_time_limit(4m)
  level = Puzzle(:noon, "HAPPY BIRTHDAY").level
  tab = open_game("/?sky=noon")
  tab.set_reduced_motion(true)
  fly_afresh(tab, draw_strays)
  hello = copied_link(tab)

  // The answer is what the hints draw. long_greetings.tests draws it by hand, which is slow.
  store_drawing(tab, level.answer, puzzle: "noon:HAPPY BIRTHDAY")
  tab.visit("/?sky=noon&greeting=HAPPY%20BIRTHDAY")
  blow(tab)
  tab.click("Touch up")
  stem = level.traces[0].strokes[0].filter_map(point => Spot.near(point))
  draw(tab, stem.map(spot => (spot.x, spot.y)))
  blow(tab)
  expect ghosts(tab) == ["155", "155"] and shared(tab) == level.answer

  tab.resize(390, 800)
  tab.press_in(use, "enter")
  expect tab.is_focused("Watch and share")
  second = shared(tab)
  expect second.size > level.answer.size and second[..level.answer.size] == level.answer
  expect vapor(tab) == "Vapor {430 - second.size} of 430"

  tab.click("Your greetings")
  wait(1s)
  expect tab.texts(css("dialog tbody tr")) == ["HAPPY BIRTHDAY Thermal 155 of 155 ★★★"]
  expect tab.attribute(css("dialog .stars"), "aria-label") == "3 of 3 stars"
  tab.visit("/?sky=noon")
  expect copied_link(tab) == hello
}

test "Use my best ends a choice after a reload, and leaves the ghosts and the easel alone" {
  set_time_limit(3m)
  tab = open_game()
  fly_afresh(tab, draw_hi)
  expect not tab.is_visible(use_best)
  fly_afresh(tab, draw_strays)
  tab.click(use)
  tab.reload()

  tab.click(use_best)
  expect not tab.is_visible(use_best) and tab.count(css(".chosen")) == 0
  expect ghosts(tab) == ["-3", "41"] and vapor(tab) == "Vapor 127 of 130"
  expect tab.is_disabled("Undo") and shared(tab).size == 90
  tab.reload()
  expect shared(tab).size == 90
  tab.click("Improve")
  expect vapor(tab) == "Vapor 40 of 130"
}

test "Use my best works from a phone's keyboard, and leaves another puzzle's choice" {
  set_time_limit(3m)
  tab = open_game("/?sky=noon")
  tab.resize(390, 800)
  for x in [100, 110] { fly_afresh(tab, it => draw(it, [(x, 20)])) }
  tab.click(use)
  tab.visit("/?sky=dawn")
  fly_afresh(tab, draw_stem)
  fly_afresh(tab, draw_tie)
  tab.click(use)

  tab.press("shift+tab")
  expect tab.is_focused(use_best) and not tab.overflows_horizontally(css("html"))
  tab.press("enter")
  expect tab.is_focused("Watch and share") and tab.count(css("dialog")) == 0
  expect shared(tab).size == 23
  tab.click(use)
  expect shared(tab).size == 21 and tab.is_visible(use_best)
  tab.visit("/?sky=noon")
  expect shared(tab) == [Spot { x: 110, y: 20 }]
}

// Whatever is saved, the best is at most one press away from the link and from the easel.
test "the best can be sent and improved, whichever copy has it and whatever was chosen" {
  set_time_limit(4m)
  (highest, tie, stray) = (one_good_puff, spots([(222, 221)]), spots([(4, 9)]))
  (chosen, is_in_journal) = (each(highest, tie, stray, []), each(true, false))
  tab = open_game()
  if is_in_journal {
    store_journal(tab, [Logged { best: highest }])
  } else {
    tab.store_file(old_spare_key, old_spare_text(highest).bytes)
  }

  tab.store_file(choice_key, choice_text(chosen, 2).bytes)
  tab.reload()
  expect tab.is_visible(use_best) == (shared(tab) != highest)
  if tab.is_visible(use_best) { tab.click(use_best) }
  expect shared(tab) == highest
  tab.reload()
  tab.click("Improve")
  expect stored_drawing(tab) == drawing_text(highest)
}

test "Use my best takes a finger, and Improve stays where it was" {
  set_time_limit(2m)
  tab = open_game(has_touch: true)
  tab.resize(390, 800)
  fly_afresh(tab, draw_stem)
  fly_afresh(tab, draw_tie)
  tab.tap(use)
  before = tab.bounding_box("Improve").y - tab.bounding_box(css(".best canvas")).y
  tab.tap(use_best)
  expect tab.bounding_box("Improve").y - tab.bounding_box(css(".best canvas")).y == before
  expect tab.is_focused("Watch and share") and shared(tab).size == 23
}

test "How to play explains both buttons" {
  tab = open_game()
  tab.click("How to play")
  expect tab.texts(css("dialog p strong")) == [use, use_best]
}

test "each button leaves a line in its place, until it's offered again or the sky is left" {
  set_time_limit(2m)
  tab = open_game()
  fly_afresh(tab, draw_stem)
  fly_afresh(tab, draw_strays)
  tab.click(use)
  expect tab.texts(css(".in-use, .chosen")) == ["This one loops now.", "Your choice: -3 of 41"]
  tab.click(use_best)
  expect tab.texts(css(".in-use, .chosen")) == ["Your best loops now."] and tab.is_visible(use)
  open_sky(tab, "Thermal")
  open_sky(tab, "First Light")
  expect tab.count(css(".in-use, .chosen")) == 0
}
