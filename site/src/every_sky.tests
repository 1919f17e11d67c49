// Most page tests play in the first sky, where a view that ignored the open sky would look right.
import json
import test_tabs { BrowserTab, css, wait }
import ./rules/attempt { Attempt, fly }
import ./rules/journal { Journal }
import ./rules/postcard
import ./rules/shipped { OldLink, old_links }
import ./rules/vector { Vector }
import ./rules/weather { Puzzle, Weather }
import ./player { blow, canvas, is_cloud, open_game, open_sky, sum }

with test_tabs

const small_loop = css(".best canvas")
const large_loop = css("dialog canvas")

fn puzzle_of(sent: OldLink) -> Puzzle {
  weather = Weather.from_name(sent.sky) else panic("its sky has gone")
  Puzzle(weather, sent.greeting) catch _ { panic("its greeting has to fit") }
}

fn attempt_of(sent: OldLink) -> Attempt {
  fly(puzzle_of(sent).level, postcard.decode(sent.cloud) else []) else panic("it has to fly")
}

// These are in the order of the skies.
fn sky_links() -> List<OldLink> { old_links[..Weather.all.size] }

// Each sky's best is the drawing from its old link.
fn open_with_bests() -> BrowserTab {
  var saved = Journal()
  for sent in sky_links() { saved.record(puzzle_of(sent), attempt_of(sent).puffs) }
  tab = open_game()
  tab.store(:local, "written-in-wind", json.encode(saved))
  tab
}

// The white of a puff is a little above and to the left of its center.
const heart = Vector { x: -1.2, y: -2.4 }

// The landings that have no cloud on them in the next frame. It's looked for at these offsets.
fn bare(tab: BrowserTab, on: Str, landings: [Vector], offsets: [Vector] = [heart]) -> List<Vector> {
  wait(250ms)
  scale = tab.bounding_box(on).width / 1000.0
  landings.filter(landing => not offsets.any(offset => {
    at = (landing + offset) * scale
    is_cloud(tab.color_at(on, at.x, at.y))
  }))
}

// A loop opens for 1.4 seconds, blows at 30 ticks a second, and is then held for 2.5 seconds.
fn wait_for_greeting(weather: Weather) { wait(2s + 1s * weather.arrival / 30) }

test "the best loops in its own sky's wind, as one sky is opened after another" {
  set_time_limit(2m)
  tab = open_with_bests()
  tab.set_reduced_motion(true)
  for sent in sky_links() {
    open_sky(tab, puzzle_of(sent).weather.title)
    expect tab.texts(css(".best .points")) == ["Your best: {sent.points} of {sent.dots}"]
    expect bare(tab, small_loop, attempt_of(sent).landings).is_empty()
  }
}

test "an old link plays in its own sky's wind, and shows the score that it had" {
  set_time_limit(2m)
  tab = open_game()
  for sent in old_links {
    (puzzle, attempt) = (puzzle_of(sent), attempt_of(sent))
    tab.visit("/" + postcard.query(puzzle, attempt.puffs))
    expect tab.is_visible("They scored {sent.points} of {sent.dots}.")
    wait_for_greeting(puzzle.weather)
    expect bare(tab, large_loop, attempt.landings).is_empty()
  }
}

test "in every sky, a flight ends at the announced tick, with the puffs where they're scored" {
  set_time_limit(2m)
  tab = open_with_bests()
  for sent in sky_links() {
    (weather, attempt) = (puzzle_of(sent).weather, attempt_of(sent))
    open_sky(tab, weather.title)
    expect tab.is_visible("Balloon arrives at tick {weather.arrival}")
    tab.click("Improve")
    blow(tab)
    expect tab.is_visible("Tick {weather.arrival}")
    expect sum(tab).contains(" of {sent.dots} dots") and sum(tab).ends_with("= {sent.points}")

    // A dot or a stray's mark may be on top of a puff, but not of the whole of it.
    around = [Vector { x: -5.0 }, Vector { x: 4.0 }, Vector { y: -6.0 }, Vector { y: 3.0 }]
    expect bare(tab, canvas, attempt.landings, offsets: around).is_empty()
  }
}
