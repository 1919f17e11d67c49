import test_tabs { BrowserTab, css, open_tab, wait }
import ./rules/postcard
import ./rules/sky { Spot }
import ./player {
  blow, color, draw, draw_hi, draw_stem, draw_strays, is_cloud, open_game, open_sky,
}
import ./player { shared_address, slot, sum, vapor }

with test_tabs

const use = "Use this one"

// In First Light, A has 23 puffs and B has 21. Each scores 10.
fn draw_a(tab: BrowserTab) { draw_stem(tab) }

fn draw_b(tab: BrowserTab) {
  draw_stroke_of_b(tab)
  draw(tab, [(174, 394)])
}

fn draw_stroke_of_b(tab: BrowserTab) { draw(tab, [(336, 187), (305, 242), (277, 304), (265, 361)]) }

fn fly_afresh(tab: BrowserTab, drawing: fn(BrowserTab)) {
  if sum(tab) != "" { tab.click("Try again") }
  if tab.is_enabled("Clear") { tab.click("Clear") }
  drawing(tab)
  blow(tab)
}

fn copied_link(tab: BrowserTab) -> Text {
  address = shared_address(tab)
  tab.click("Copy link")
  expect (tab.copied() else "").ends_with(address)
  tab.click("Close")
  address
}

fn puffs_in(link: Str) -> List<Spot> {
  postcard.decode(link.cut_text("&cloud=").1 else "") else panic("a link has a drawing")
}

fn shared(tab: BrowserTab) -> List<Spot> { puffs_in(copied_link(tab)) }

fn ghosts(tab: BrowserTab) -> List<Text> { tab.texts(css(".ghosts ol li")) }

// The best is A, and B has been chosen.
fn open_with_b_chosen() -> BrowserTab {
  tab = open_game()
  fly_afresh(tab, draw_a)
  fly_afresh(tab, draw_b)
  tab.click(use)
  tab
}

test "a tie is offered, and is what's sent only once it's chosen" {
  set_time_limit(3m)
  tab = open_game()
  expect not tab.is_visible(use)
  fly_afresh(tab, draw_a)
  first_link = copied_link(tab)
  expect not tab.is_visible(use) and puffs_in(first_link).size == 23
  fly_afresh(tab, draw_b)
  expect tab.is_visible(use) and copied_link(tab) == first_link

  tab.click(use)
  expect not tab.is_visible(use) and ghosts(tab) == ["10", "10"]
  second_link = copied_link(tab)
  expect puffs_in(second_link).size == 21
  tab.close()

  for link in [first_link, second_link] {
    friend = open_tab(link, browser: "friend")
    expect friend.is_visible("They scored 10 of 41.")
    friend.close()
  }
}

test "a choice outlasts a reload, and is what Improve brings back" {
  set_time_limit(2m)
  tab = open_with_b_chosen()
  b = shared(tab)
  tab.reload()
  expect shared(tab) == b and b.size == 21
  for label in ["Clear", "Improve"] { tab.click(label) }
  expect vapor(tab) == "Vapor 109 of 130"
  blow(tab)
  expect not tab.is_visible(use)
}

test "flying the best again leaves the choice, until that's chosen in its turn" {
  set_time_limit(2m)
  tab = open_with_b_chosen()
  fly_afresh(tab, draw_a)
  expect shared(tab).size == 21
  tab.click(use)
  expect shared(tab).size == 23 and not tab.is_visible(use)
  tab.reload()
  expect shared(tab).size == 23
}

test "a new high score takes over from a choice" {
  set_time_limit(2m)
  tab = open_with_b_chosen()
  fly_afresh(tab, it => {
    draw_a(it)
    draw_stroke_of_b(it)
  })

  expect ghosts(tab)[0] == "19" and not tab.is_visible(use) and shared(tab).size == 43
  tab.reload()
  expect shared(tab).size == 43
}

test "a choice outlasts its ghost" {
  set_time_limit(3m)
  tab = open_with_b_chosen()
  for x in 100..=150 by 10 { fly_afresh(tab, it => draw(it, [(x, 60)])) }
  tab.reload()
  expect ghosts(tab) == ["-1", "-1", "-1", "-1", "-1"] and shared(tab).size == 21
}

test "the focus goes on to Watch and share, from a key or a finger" {
  set_time_limit(2m)
  tab = open_game(has_touch: true)
  tab.resize(390, 800)
  fly_afresh(tab, draw_a)
  fly_afresh(tab, draw_b)
  tab.focus("Try again")
  tab.press("tab")
  expect tab.is_focused(use) and not tab.overflows_horizontally(css("html"))
  tab.press("space")
  expect tab.is_focused("Watch and share") and tab.count(css("dialog")) == 0
  expect shared(tab).size == 21

  fly_afresh(tab, draw_a)
  tab.tap(use)
  expect tab.is_focused("Watch and share") and shared(tab).size == 23
}

test "the way on to the next sky doesn't slide under a double click" {
  set_time_limit(2m)
  tab = open_game()
  fly_afresh(tab, draw_hi)
  expect not tab.is_visible("This one loops now.")
  tab.click("Touch up")
  draw_strays(tab)
  blow(tab)
  before = tab.bounding_box("On to Crosswind").y
  tab.click(use)
  expect tab.is_visible("This one loops now.") and tab.bounding_box("On to Crosswind").y == before
}
