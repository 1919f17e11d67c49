import ./fixtures { spots }

fn listed(keys: [Text]) -> List<Text> { entries(keys).map(entry => entry.key()) }

test "entries are sorted by greeting, and then by the skies' order, and each comes once" {
  expect listed([
    "night:ZOE", "dusk:JOSEF", "noon:ZOE", "dawn:JOSÉ", "night:ZOE", "dusk:ÉMILE", "night:JOSE",
    "afternoon:ZOE",
  ])
    == [
      "dusk:ÉMILE", "night:JOSE", "dawn:JOSÉ", "dusk:JOSEF", "noon:ZOE", "afternoon:ZOE",
      "night:ZOE",
    ]
}

test "a sky's greeting is the player's own only in another sky" {
  expect listed(["dawn:HI", "noon:HI", "noon:HELLO"]) == ["noon:HI"]
}

test "a key that names no sky is passed over" {
  expect listed(["", "dawn", "moon:BO", ":BO"]).is_empty()
}

fn standing_of(greeting: Str, best: [Spot], spare: [Spot], has_drawing: Bool) -> Standing {
  var logbook = Logbook()
  logbook.record(Weather.dawn.puzzle().level, best)
  Saved {
    entry: Entry { weather: :dawn, greeting },
    logbook,
    spares: [spare],
    has_drawing,
  }.standing()
}

test "a standing goes by the better of a best and its spare" {
  (whole, stray) = (Puzzle(:dawn, "BO").level.answer, spots([(5, 5)]))
  expect standing_of("BO", whole, stray, false) == :best(55, 55, 3)
  expect standing_of("BO", stray, whole, true) == :best(55, 55, 3)
  expect standing_of("BO", [], stray, false) == :best(-1, 55, 0)
  expect standing_of("BO", [], [], true) == :not_flown
}

test "what can't be played or has nothing to go back to is void" {
  expect standing_of("B@", [], spots([(5, 5)]), true) == :void
  expect standing_of("BO", [], List.filled(131, Spot { x: 5, y: 5 }), false) == :void
}
