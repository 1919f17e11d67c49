import test_tabs { BrowserTab, css, wait }
import ./rules/weather { Puzzle }
import ./player { color, draw_strays, is_cloud, open_game, vapor }

with test_tabs

fn findings(tab: BrowserTab, typed: Str) -> List<Text> {
  tab.type("A name or a short greeting", typed)
  wait(1s)
  tab.texts(css(".finding"))
}

test "a greeting can only be played in a sky that it fits" {
  tab = open_game()
  tab.click("Write your own")
  expect findings(tab, "alexander")[0] == "ALEXANDER is too wide for this sky"
  expect tab.count(css("dialog li button")) == 6 and not tab.is_visible("Play in First Light")
  expect findings(tab, "Happy birthday")[0] == "Too long for this sky, even on three lines"
  expect findings(tab, "Congratulations Jo")
    == List.filled(8, "CONGRATULATIONS is too wide for this sky")
  expect findings(tab, "Alexander Christopher")[0]
    == "ALEXANDER and CHRISTOPHER are each too wide for this sky"
  expect findings(tab, "anna")[0] == "Needs 122 of 160 vapor"

  expect findings(tab, " Sophie ")[2] == "Needs 185 of 230 vapor"
  tab.click("Play in Thermal")
  expect tab.texts(css("h2")) == ["Write SOPHIE"] and vapor(tab) == "Vapor 230 of 230"

  tab.click("Back to HELLO")
  expect tab.texts(css("h2")) == ["Write HELLO"]
}

test "nothing can be played without words, or with a letter that can't be written" {
  tab = open_game()
  tab.click("Write your own")
  expect findings(tab, "  ") == List.filled(8, "Waiting for a greeting")
  expect findings(tab, "Hi @ home") == List.filled(8, "The cloud folk can’t write “@”")
  expect findings(tab, "Hi\u{200b}") == List.filled(8, "The cloud folk can’t write U+200B")
  expect findings(tab, "Q\u{301}") == List.filled(8, "The cloud folk can’t write U+0301")
  expect findings(tab, "I".repeat(31)) == List.filled(8, "It has 31 characters, and the most is 30")
  expect tab.count(css("dialog li button")) == 0
  tab.click("Cancel")
  expect tab.texts(css("h2")) == ["Write HI"]
}

test "a greeting that has been typed over can't be played by mistake" {
  tab = open_game()
  tab.click("Write your own")
  _ = findings(tab, "BO")
  expect tab.is_visible("Play in Thermal")
  tab.type("A name or a short greeting", "BOB")
  expect not tab.is_visible("Play in Thermal")
}

test "each greeting in a sky keeps its own drawing, even if it's chosen while it's open" {
  tab = open_game()
  draw_strays(tab)
  for (greeting, left) in [("HI", 127), ("BO", 130), ("HI", 127), ("BO", 130)] {
    tab.click("Write your own")
    _ = findings(tab, greeting)
    tab.click("Play in First Light")
    expect vapor(tab) == "Vapor {left} of 130"
  }
}

test "a greeting is offered if one more puff covers the dot that its strokes miss" {
  tab = open_game()
  tab.click("Write your own")
  _ = findings(tab, "WXYZ?!")
  expect tab.is_visible("Play in Starry Night")

  found = findings(tab, "Zoe")
  expect tab.is_visible("Play in First Light") and found[2] == "Needs 124 of 230 vapor"
  expect found[7] == "Needs 146 of 400 vapor"
  tab.click("Play in Starry Night")
  expect tab.texts(css("h2")) == ["Write ZOE"]
}

test "each sky that fits has a picture of its own layout, which follows the typing" {
  set_time_limit(2m)
  tab = open_game()
  tab.click("Write your own")
  _ = findings(tab, "Hello")
  found = findings(tab, "Bon voyage")
  expect found[2] == "Needs 246 of 310 vapor" and found[7] == "Needs 309 of 400 vapor"
  (thermal, night) = (Puzzle(:noon, "BON VOYAGE").level, Puzzle(:night, "BON VOYAGE").level)
  for (row, label, own, other) in [
    (3, "BON above VOYAGE", thermal, night),
    (8, "BON VOYAGE", night, thermal),
  ] {
    picture = css("dialog li:nth-child({row}) canvas")
    expect tab.name_of(picture) == label
    for dot in own.dots.chunks(20).map(part => part[0]) {
      expect is_cloud(color(tab, dot.x, dot.y, on: picture))
    }

    expect not is_cloud(color(tab, other.dots[0].x, other.dots[0].y, on: picture))
  }

  _ = findings(tab, "Alexander")
  expect tab.count(css("dialog canvas")) == 6
}
