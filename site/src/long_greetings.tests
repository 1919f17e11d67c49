import json
import test_tabs { BrowserTab, becomes_true, css, open_tab }
import ./rules/journal { Journal }
import ./rules/postcard
import ./rules/vector { Vector }
import ./rules/weather { Puzzle, Weather }
import ./player { blow, color, colors, draw, draw_traced_strokes, is_gold, open_game }
import ./player { shared_address, sum, torn, vapor }
import ./stored { Logged, journal_text, open_with }

with test_tabs

// No greeting has been found that gets more vapor than this one's 1700, in Starry Night.
const largest = "BBBBBBBBB BBBBBBBBBB BBBBBBBBB"

test "HAPPY BIRTHDAY is written from its 13 hints, and plays the same on a friend's phone" {
  set_time_limit(6m)
  level = Puzzle(:noon, "HAPPY BIRTHDAY").level
  tab = open_with(journal_text([Logged { puzzle: "noon:HAPPY BIRTHDAY", flights: 20 }]))
  tab.visit("/?sky=noon&greeting=Happy%20birthday")
  tab.set_reduced_motion(true)
  expect tab.is_visible("Balloon arrives at tick 120") and vapor(tab) == "Vapor 430 of 430"
  expect colors(tab, level.dots.chunks(10).map(part => part[0])).all(is_gold)

  // The sixth hint is the B, whose stem ends at the far left of the second line.
  stem = level.traces[5].strokes[0]
  foot = stem[stem.size - 1]
  for _ in 0..5 { tab.click("Show where a letter starts") }
  before = color(tab, foot.x, foot.y)
  tab.click("Show where a letter starts")
  expect color(tab, foot.x, foot.y).r > before.r + 15
  for _ in 6..13 { tab.click("Show where a letter starts") }
  expect tab.is_disabled("Every letter is shown")

  draw_traced_strokes(tab, level)
  blow(tab)
  expect sum(tab) == "155 of 155 dots − 0 stray puffs = 155"
  link = shared_address(tab)
  tab.close()

  friend = open_tab("/", browser: "friend")
  friend.resize(390, 800)
  friend.visit(link)
  expect friend.is_visible("They scored 155 of 155.")
  friend.visit(link.first_bytes(link.size - 1))
  expect friend.is_visible(torn) and friend.count(css("dialog")) == 0
}

test "a link can use all of its greeting's vapor, and is torn if it has one puff more" {
  set_time_limit(2m)
  tab = open_game()
  for (weather, greeting, most) in [(Weather.dawn, "ANNA", 160), (Weather.night, largest, 1700)] {
    puzzle = Puzzle(weather, greeting)
    puffs =
      puzzle.level.answer + List.filled(most - puzzle.level.answer.size, puzzle.level.answer[0])
    link = "/" + postcard.query(puzzle, puffs)
    dots = puzzle.level.dots.size
    tab.visit(link)
    expect tab.is_visible("They scored {dots} of {dots}.") and not tab.is_visible(torn)

    // Some servers refuse an address of 8 KB.
    expect link.size < 7000
    tab.visit("/" + postcard.query(puzzle, puffs + [puffs[0]]))
    expect tab.is_visible(torn) and tab.count(css("dialog")) == 0
  }
}

fn is_in_window(tab: BrowserTab, target: Str, width: Int, height: Int) -> Bool {
  tab.bounding_boxes(target).all(box => {
    box.x >= 0.0
      and box.x + box.width <= F64(width)
      and box.y >= 0.0
      and box.y + box.height <= F64(height)
  })
}

test "the widest greetings break no heading or dialog" {
  set_time_limit(4m)
  greeting = each(largest, "1".repeat(14), "!".repeat(29))
  puzzle = Puzzle(:night, greeting)
  var saved = Journal()
  saved.record(puzzle, puzzle.level.answer[..3])
  tab = open_with(json.encode(saved))
  tab.visit("/?sky=night&greeting={greeting.percent_encode()}")
  for (width, height) in [(1280, 800), (1024, 600), (390, 800), (320, 640), (844, 390)] {
    tab.resize(width, height)
    expect not tab.overflows_horizontally(css("html, .briefing, .best"))
    for label in ["Watch and share", "Your greetings"] {
      tab.click(label)
      expect is_in_window(tab, css("dialog, dialog button"), width, height)
      expect not tab.overflows_horizontally(css("dialog, dialog .rows"))
      tab.click("Close")
    }

    tab.click("Write your own")
    tab.paste("A name or a short greeting", "W".repeat(30))
    expect becomes_true(2s, () => tab.has_text(css("dialog"), "too wide"))
    expect not tab.overflows_horizontally(css("dialog, dialog li"))
    tab.press("escape")
  }
}

test "the balloon, the bank and the folk are painted only where no dot may go" {
  set_time_limit(2m)
  tab = open_game("/?sky=night")
  tab.set_reduced_motion(true)
  draw(tab, [(10, 10)])
  blow(tab)

  // These are 2 pixels outside what rules/airspace keeps clear. The night is dark, and they aren't.
  var edge = List<Vector>()
  for x in 10..1000 by 10 {
    top = if 458 <= x <= 542 { 393.0 } else if 795 <= x <= 980 { 512.0 } else { 537.0 }
    edge.push(Vector { x: F64(x), y: top })
  }

  for y in 400..537 by 10 {
    edge.extend([456.0, 544.0].map(x => Vector { x, y: F64(y) }))
  }

  for seen in colors(tab, edge) { expect seen.b > seen.r + 25 and seen.r < 160 }
}
