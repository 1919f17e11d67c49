// The address names the puzzle, so a reload stays in it. A link from a friend has a drawing too.
import browser
import router
import widgets/toasts
import ./game
import ../rules/attempt { Attempt, fly }
import ../rules/lettering
import ../rules/postcard
import ../rules/weather { Puzzle, Weather }

// A friend's drawing of the puzzle that's open, while it's being shown.
pub var received: Attempt? = none

task follow_address {
  if router.query("sky") is some(sky) and not open_link(sky) {
    toasts.show("That link has been torn by the wind, and can’t be read.", kind: :warning)
  }

  loop {
    await until @received is none
    (key, sky, greeting) = (game.puzzle.key(), game.puzzle.weather.name, game.puzzle.level.greeting)
    router.replace("?sky={sky}&greeting={greeting}")
    await until game.puzzle.key() != key
  }
}

// A link can say anything, so its greeting and its drawing are checked like the player's own.
fn open_link(sky: Str) -> Bool {
  weather = Weather.from_name(sky) else return false
  greeting = lettering.tidy(router.query("greeting") else weather.greeting)
  game.open(Puzzle(weather, greeting) catch _ { return false })

  cloud = router.query("cloud") else return true
  @received = fly(game.puzzle.level, postcard.decode(cloud) else return false)
  @received is not none
}

pub fn put_away() { @received = none }

pub fn link_to(attempt: Attempt) -> Text {
  window.location.origin + window.location.pathname + postcard.query(game.puzzle, attempt.puffs)
}
