// Most page tests play in the first sky, where a view that ignored the open sky would look right.
import json
import test_tabs { BrowserTab, css, wait }
import ./rules/attempt { Attempt, fly }
import ./rules/journal { Journal }
import ./rules/postcard
import ./rules/shipped { OldLink, old_links }
import ./rules/vector { Vector }
import ./rules/weather { Puzzle, Weather }
import ./player { best, blow, canvas, color, colors, ghosts, is_cloud, is_mint, is_wicker, move_to }
import ./player { open_game, open_sky, sum }
import ./stored { open_with }

with test_tabs

const small_loop = css(".best canvas")
const large_loop = css("dialog canvas")

fn puzzle_of(sent: OldLink) -> Puzzle {
  weather = Weather.from_name(sent.sky) else panic("its sky has gone")
  Puzzle(weather, sent.greeting) catch _ { panic("its greeting has to fit") }
}

fn attempt_of(sent: OldLink) -> Attempt {
  fly(puzzle_of(sent).level, postcard.decode(sent.cloud) else []) else panic("it has to fly")
}

// These are in the order of the skies.
fn sky_links() -> List<OldLink> { old_links[..Weather.all.size] }

// Each sky's best is the drawing from its old link.
fn open_with_bests() -> BrowserTab {
  var saved = Journal()
  for sent in sky_links() { saved.record(puzzle_of(sent), attempt_of(sent).puffs) }
  open_with(json.encode(saved))
}

// The white of a puff is a little above and to the left of its center.
const heart = Vector { x: -1.2, y: -2.4 }

// A mark may be on top of a puff, and a feather has its quill, but neither hides all of these.
const around = [Vector { x: -5.0 }, Vector { x: 4.0 }, Vector { y: -6.0 }, Vector { y: 3.0 }]

// The landings that have no cloud on them in the next frame. It's looked for at these offsets.
fn bare(tab: BrowserTab, on: Str, landings: [Vector], offsets: [Vector] = [heart]) -> List<Vector> {
  wait(250ms)
  scale = tab.bounding_box(on).width / 1000.0
  landings.filter(landing => not offsets.any(offset => {
    at = (landing + offset) * scale
    is_cloud(tab.color_at(on, at.x, at.y))
  }))
}

// A loop opens for 1.4 seconds, blows at 30 ticks a second, and is then held for 2.5 seconds.
fn wait_for_greeting(weather: Weather) { wait(2s + 1s * weather.arrival / 30) }

test "the best loops in its own sky's wind, as one sky is opened after another" {
  set_time_limit(2m)
  tab = open_with_bests()
  tab.set_reduced_motion(true)
  for sent in sky_links() {
    open_sky(tab, puzzle_of(sent).weather.title)
    expect best(tab) == ["Your best: {sent.points} of {sent.dots}"]
    expect bare(tab, small_loop, attempt_of(sent).landings).is_empty()
  }
}

test "an old link plays in its own sky's wind, and shows the score that it had" {
  set_time_limit(2m)
  tab = open_game()
  for sent in old_links {
    (puzzle, attempt) = (puzzle_of(sent), attempt_of(sent))
    greeting = sent.greeting.replace(" ", "%20").replace("?", "%3F")
    tab.visit("/?sky={sent.sky}&greeting={greeting}&cloud={sent.cloud}")
    expect tab.is_visible("They scored {sent.points} of {sent.dots}.")
    wait_for_greeting(puzzle.weather)
    expect bare(tab, large_loop, attempt.landings).is_empty()
  }
}

test "in every sky, a flight ends at the announced tick, with the puffs where they're scored" {
  set_time_limit(2m)
  tab = open_with_bests()
  for sent in sky_links() {
    (weather, attempt) = (puzzle_of(sent).weather, attempt_of(sent))
    open_sky(tab, weather.title)
    expect tab.is_visible("Balloon arrives at tick {weather.arrival}")
    tab.click("Improve")
    blow(tab)
    expect tab.is_visible("Tick {weather.arrival}")
    expect sum(tab).contains(" of {sent.dots} dots") and sum(tab).ends_with("= {sent.points}")
    expect bare(tab, canvas, attempt.landings, offsets: around).is_empty()
    expect is_wicker(color(tab, 500.0, 529.0))
  }
}

test "each sky shows its own stars and goals" {
  set_time_limit(2m)

  // Each sky's best is this many percent of its answer.
  percents = [100, 50, 80, 10, 50, 100, 10, 80]
  labels = [3, 1, 2, 0, 1, 3, 0, 2].map(stars => "{stars} of 3 stars")
  var saved = Journal()
  for i, weather in Weather.all {
    answer = weather.puzzle().level.answer
    saved.record(weather.puzzle(), answer[..answer.size * percents[i] / 100])
  }

  tab = open_with(json.encode(saved))
  for i, weather in Weather.all {
    expect tab.attribute(css("[role=tab]:nth-child({i + 1}) .stars"), "aria-label") == labels[i]
    open_sky(tab, weather.title)
    expect tab.attribute(css(".best .stars"), "aria-label") == labels[i]
    expect tab.attribute(css("[role=tab]:first-child .stars"), "aria-label") == labels[0]
  }

  // These are 35%, 65% and 90% of the last sky's 112 dots, rounded up.
  expect tab.texts(css(".goals li")) == ["★★★ 40", "★★★ 73", "★★★ 101"]
}

test "each sky shows its own ghost, though they've all had one flight" {
  set_time_limit(2m)
  tab = open_with_bests()
  for sent in sky_links() {
    (puzzle, attempt) = (puzzle_of(sent), attempt_of(sent))
    open_sky(tab, puzzle.weather.title)
    expect ghosts(tab) == ["{sent.points}"]

    // The dots are painted over the ghosts.
    starts = attempt.puffs.map(puff => puff.point())
    for i, seen in colors(tab, starts) {
      start = starts[i]
      if puzzle.level.dots.any(dot => dot.distance_to(start) < 8.0) { continue }
      if starts.count(other => other.distance_to(start) < 8.0) > 1 { continue }
      expect is_mint(seen) == not attempt.is_stray[i]
    }
  }
}

test "a hint shows where the open sky's next letter starts, and no more" {
  set_time_limit(2m)
  tab = open_with_bests()
  tab.set_reduced_motion(true)
  for weather in Weather.all[1..] {
    open_sky(tab, weather.title)
    strokes = weather.puzzle().level.traces.map(trace => trace.strokes[0])
    places = strokes.map(stroke => stroke[stroke.size / 3])
    before = colors(tab, places)
    tab.click("Show where a letter starts")
    after = colors(tab, places)
    expect after[0].r > before[0].r + 15 and after[1..] == before[1..]
  }
}

test "the feather goes as far as the open sky lets it, in that sky's wind" {
  set_time_limit(2m)
  tab = open_game()
  for i, ticks in [90, 90, 120, 120, 96, 96, 105, 90] {
    weather = Weather.all[i]
    level = weather.puzzle().level
    from = level.answer[level.answer.size / 2]
    open_sky(tab, weather.title)
    move_to(tab, from.x, from.y)
    reached = level.forecast.wind.carry(from.point(), ticks)
    expect bare(tab, canvas, [reached], offsets: around).is_empty()
    if ticks < weather.arrival {
      expect bare(tab, canvas, [level.forecast.landing(from)], offsets: around).size == 1
    }
  }
}
