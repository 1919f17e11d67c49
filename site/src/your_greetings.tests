import json
import test_tabs { BrowserTab, css, wait }
import ./rules/fixtures { spots }
import ./rules/journal { Journal }
import ./rules/postcard
import ./rules/weather { Puzzle, Weather }
import ./player { blow, color, draw, draw_stem, draw_strays, is_cloud, open_game, vapor }
import ./stored { Logged, journal_key, journal_text, open_with }

with test_tabs

fn rows(tab: BrowserTab) -> List<Text> {
  tab.click("Your greetings")
  wait(1s)
  found = tab.texts(css("dialog tbody tr"))
  tab.click("Close")
  found
}

test "an empty list says how to begin, and typing a greeting or opening one adds no row" {
  tab = open_game()
  tab.click("Write your own")
  tab.type("A name or a short greeting", "BO")
  wait(1s)
  tab.click("Play in Thermal")
  tab.click("Your greetings")
  expect tab.has_text(css("dialog"), "None yet. Choose Write your own")
  expect tab.count(css("dialog tr")) == 0
}

test "what was flown or begun is listed, even without the journal, until it's cleared" {
  set_time_limit(3m)
  tab = open_game()
  draw_stem(tab)
  blow(tab)
  tab.visit("/?sky=night&greeting=ZOE")
  draw_strays(tab)
  blow(tab)
  tab.click("Try again")
  tab.visit("/?sky=noon&greeting=ZOE")
  draw(tab, [(100, 20)])
  blow(tab)
  tab.visit("/?sky=dawn&greeting=BO")
  draw(tab, [(100, 100), (202, 100)])
  sophie = Puzzle(:noon, "SOPHIE")
  tab.visit("/" + postcard.query(sophie, sophie.level.answer))
  tab.click("Try it yourself")

  flown: List<Text> = ["ZOE Thermal -1 of 57 ★★★", "ZOE Starry Night -3 of 50 ★★★"]
  for journal in [tab.stored(:local, journal_key), none] {
    tab.store(:local, journal_key, journal)
    tab.reload()
    expect rows(tab) == ["BO First Light Not flown yet"] + flown
  }

  for label in ["Your greetings", "BO in First Light"] { tab.click(label) }
  expect tab.texts(css("h2")) == ["Write BO"] and vapor(tab) == "Vapor 119 of 130"
  expect is_cloud(color(tab, 150.0, 100.0))
  tab.click("Clear")
  expect rows(tab) == flown
}

test "an earlier release's bests are listed with their stars, and damage is passed over" {
  stray = spots([(0, 0)])
  tab = open_with(journal_text([
    Logged { puzzle: "noon:SOPHIE", best: Puzzle(:noon, "SOPHIE").level.answer },
    Logged { puzzle: "noon:HI", best: stray },
    Logged { puzzle: "noon:AL", flights: 2 },
    Logged { puzzle: "noon:B@", best: stray },
    Logged { puzzle: "moon:BO", best: stray },
  ]))

  tab.click("Your greetings")
  wait(1s)
  expect tab.texts(css("dialog tbody tr"))
    == ["HI Thermal -1 of 31 ★★★", "SOPHIE Thermal 89 of 89 ★★★"]
  expect [1, 2].map(row => tab.name_of(css("dialog tbody tr:nth-child({row}) .stars")))
    == ["0 of 3 stars", "3 of 3 stars"]

  // The middle of a row is its sky, and the whole row can be pressed.
  tab.click(css("dialog tbody tr:first-child"))
  expect tab.address() == "/?sky=noon&greeting=HI" and tab.count(css("dialog")) == 0
}

test "the open list follows what another window draws and flies" {
  set_time_limit(2m)
  (one, other) = (open_game(), open_game("/?sky=dawn&greeting=BO"))
  one.click("Your greetings")
  draw_strays(other)
  wait(1s)
  expect one.texts(css("dialog tbody tr")) == ["BO First Light Not flown yet"]
  blow(other)
  wait(1s)
  expect one.texts(css("dialog tbody tr")) == ["BO First Light -3 of 55 ★★★"]
}

test "fifty rows fit a phone, and the keys reach the last of them" {
  set_time_limit(3m)
  var saved = Journal()
  for number in 10..60 {
    puzzle = Puzzle(Weather.all[2 + number % 4], "HAPPY {number}TH")
    saved.record(puzzle, puzzle.level.answer)
  }

  tab = open_with(json.encode(saved))
  tab.resize(360, 740)
  tab.press_in("Your greetings", "enter")
  wait(2s)
  expect tab.count(css("dialog tbody tr .stars[aria-label='3 of 3 stars']")) == 50
  expect not tab.overflows_horizontally(css("html, dialog, dialog .rows"))
  expect tab.is_focused("HAPPY 10TH in Two Sisters")
  for _ in 0..49 { tab.press("tab") }
  tab.press("enter")
  expect tab.texts(css("h2")) == ["Write HAPPY 59TH"] and tab.address().contains("sky=sunset")
}
