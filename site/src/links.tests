import test_tabs { css, open_tab, wait }
import ./rules/fixtures { spots }
import ./rules/postcard
import ./rules/weather { Puzzle, Weather }
import ./player { address_on_show, best, blow, color, draw, draw_stem, draw_strays, is_cloud }
import ./player { open_game, open_sky, shared_address, torn }
import ./stored { Logged, journal_text, one_good_puff, open_with, store_journal }

with test_tabs

test "a shared link plays the drawing for a friend, and doesn't become their best" {
  tab = open_game()
  draw_stem(tab)
  blow(tab)
  address = shared_address(tab)
  tab.click("Copy link")
  expect tab.copied() == tab.value("Link to this animation")
  tab.close()

  friend = open_tab(address, browser: "friend")
  friend.set_frame_rate(4)
  expect friend.is_visible("They scored 10 of 41.")
  wait(5s)
  expect is_cloud(color(friend, 554.0, 203.0, on: css("dialog canvas")))
  friend.click("Try it yourself")
  expect friend.is_visible("Like this") and friend.count(css("dialog")) == 0
  friend.reload()
  expect friend.count(css("dialog")) == 0
}

test "a reload stays in the same puzzle" {
  tab = open_game("/?sky=night&greeting=oh%20hi%3F")
  tab.reload()
  expect tab.texts(css("h2")) == ["Write OH HI?"] and not tab.is_visible(torn)
  open_sky(tab, "Thermal")
  tab.reload()
  expect tab.texts(css("h2")) == ["Write HELLO"]
}

test "a link that breaks the rules is turned away" {
  too_much_vapor = "sky=dawn&cloud=" + "7c5t".repeat(131)
  tab = open_game()
  too_wide = "sky=dawn&greeting=ALEXANDER"
  too_long = "sky=night&greeting=" + "I+".repeat(15) + "I"
  for query in ["sky=moon", too_wide, too_long, "sky=dawn&cloud=7c5", too_much_vapor] {
    tab.visit("/?{query}")
    expect tab.is_visible(torn) and tab.count(css("dialog")) == 0
    expect tab.texts(css("h2")) == ["Write HI"]
  }
}

test "a link is for the greeting that's open, and for the best that's on show" {
  tab = open_game("/?sky=dawn&greeting=BO")
  draw_strays(tab)
  blow(tab)
  expect shared_address(tab) == "/?sky=dawn&greeting=BO&cloud=x3-341s3e1s3o1s"

  // Another window beats it, with one stray in place of three.
  store_journal(tab, [Logged { puzzle: "dawn:BO", best: spots([(33, 0)]) }])
  expect address_on_show(tab) == "/?sky=dawn&greeting=BO&cloud=x1-1100"
}

test "a link that has lost its last few characters is torn, and plays nothing" {
  tab = open_game()
  for puff in [(236, 189), (208, 251), (182, 325)] { draw(tab, [puff]) }
  blow(tab)
  link = shared_address(tab)
  tab.visit(link)
  expect tab.is_visible("They scored 5 of 41.") and not tab.is_visible(torn)
  for lost in 1..=4 {
    tab.visit(link.first_bytes(link.size - lost))
    expect tab.is_visible(torn) and tab.count(css("dialog")) == 0
  }
}

test "a link of the old form still plays" {
  tab = open_game("/?sky=dawn&greeting=HI&cloud=7c5t6g7r5ma5")
  expect tab.is_visible("They scored 5 of 41.") and not tab.is_visible(torn)
}

test "a link plays only when it's whole, and is torn if it's cut anywhere in its drawing" {
  set_time_limit(3m)
  (weather, greeting, size, score) =
    each((Weather.dawn, "HI", 89, "41 of 41"), (Weather.night, "OH HI?", 12, "7 of 74"))
  puzzle = Puzzle(weather, greeting)
  link = "/" + postcard.query(puzzle, puzzle.level.answer[..size])
  tab = open_game(link)
  expect tab.is_visible("They scored {score}.") and not tab.is_visible(torn)

  // A visit is slow, so the cuts between these are left to rules/postcard.tests.
  for length in 1..link.size {
    if 50 < length < link.size - 4 { continue }

    cut = link.first_bytes(length)
    tab.visit(cut)
    expect tab.count(css("dialog")) == 0
    if cut.contains("&cloud=") { expect tab.is_visible(torn) }
  }
}

test "the toast that says a link was copied covers none of the dialog's controls" {
  (width, height) = each((1280, 800), (390, 800), (844, 390))
  tab = open_with(journal_text([Logged { best: one_good_puff }]))
  tab.resize(width, height)
  tab.click("Watch and share")
  tab.click("Copy link")
  wait(1s)
  (toast, controls) = (tab.bounding_box(css(".toast")), tab.bounding_box(css("dialog footer")))
  expect tab.has_text(css(".toast"), "Link copied.")
  expect 0.0 <= toast.y and toast.y + toast.height <= controls.y
  tab.click("Close")
  expect tab.count(css("dialog")) == 0
}

test "a greeting with new characters comes back whole from its link and from a reload" {
  set_time_limit(2m)
  tab = open_game()
  for greeting in ["I'M 40", "A&B, C-", "JOSÉ.", "ÅÑÜ?!"] {
    puzzle = Puzzle(:night, greeting)
    tab.visit("/" + postcard.query(puzzle, puzzle.level.answer))
    expect tab.is_visible("They scored {puzzle.level.dots.size} of {puzzle.level.dots.size}.")
    tab.click("Try it yourself")
    tab.reload()
    expect tab.texts(css("h2")) == ["Write {greeting}"] and not tab.is_visible(torn)
  }
}

test "every spelling of a greeting has the same best, and one without its accent has another" {
  set_time_limit(2m)
  flown = ["night:JOSÉ", "night:I'M HOME"].map(puzzle => Logged { puzzle, best: spots([(0, 0)]) })
  tab = open_with(journal_text(flown))
  for (spelling, bests) in [
    ("jos%C3%A9", 1), ("JOSE%CC%81", 1), ("JOSE", 0), ("I%E2%80%99m%20home", 1), ("I'M+HOME", 1),
  ] {
    tab.visit("/?sky=night&greeting={spelling}")
    expect best(tab).size == bests and not tab.is_visible(torn)
  }
}
