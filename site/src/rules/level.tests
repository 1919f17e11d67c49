import ./fixtures { letter_l, spots, steady }
import ./weather { Weather }
import ./wind { Current }

fn blowing(current: Current) -> Forecast {
  Forecast { ..steady, wind: Wind { currents: [current] } }
}

test "the answer is the greeting, moved upwind" {
  level = letter_l()
  stem = List.filled_by(20, i => (251, 205 + 10 * i))
  foot = List.filled_by(10, i => (251 + 10 * i, 395)) + [(349, 395)]
  expect level.dots.size == 16
  expect level.answer == spots(stem + foot)
}

test "a greeting needs all of its vapor, and no more" {
  expect Level("L", Forecast { ..steady, vapor: 31 }).answer.size == 31
  expect Level("L", Forecast { ..steady, vapor: 30 }) fails Misfit.too_much_vapor(31)
}

test "a greeting that would have to start outside the sky is refused" {
  expect Level("L", blowing(:breeze(225.0, 0.0))).answer[0].x == 1
  expect Level("L", blowing(:breeze(226.0, 0.0))) fails Misfit.outside_sky
  expect Level("L", blowing(:breeze(0.0, -104.0))) fails Misfit.outside_sky
}

test "a greeting that the wind would tear is refused" {
  whirl = Forecast { ..blowing(:eddy(480.0, 380.0, 120.0, 28.0)), vapor: 9999 }
  expect Level("L", whirl) fails Refusal.torn_apart
}

test "a greeting that can't be lettered is refused" {
  expect Level("", steady) fails Refusal.misprint(:blank)
  expect Level("L@", steady) fails Refusal.misprint(:unknown_letter('@'))
}

// The plainest way to write a greeting: its traced strokes, and then a puff for each dot that they
// miss, from where that dot traces back to. This is none if any of that is outside the sky.
fn plain_drawing(letters: [Letter], forecast: Forecast) -> (List<Spot>, List<Spot>)? {
  strokes = try puffs_along(letters.map(letter => forecast.trace(letter)))
  landings = strokes.map(puff => forecast.landing(puff))
  var extras = List<Spot>()
  for dot in lettering.dots_of(letters) {
    if landings.all(landing => landing.distance_to(dot) > 18.0) {
      extras.push(try Spot.near(forecast.wind.trace_back(dot, forecast.arrival)))
    }
  }

  (strokes, extras)
}

// Returns how many puffs the greeting needed besides its strokes, if it's fair.
fn expect_accepted_if_fair(greeting: Str, forecast: Forecast) -> Int {
  letters = lettering.lay_out(greeting, forecast.banner) catch _ { return 0 }
  dots = lettering.dots_of(letters)
  (strokes, extras) = plain_drawing(letters, forecast) else return 0
  drawing = strokes + extras
  if forecast.score(dots, drawing).points() < dots.size { return 0 }

  // It has no vapor to spare, and it may ask for no puff that isn't in that drawing.
  level = Level(greeting, Forecast { ..forecast, vapor: drawing.size })
  expect level.answer.all(puff => drawing.has(puff)) and strokes.all(puff => level.answer.has(puff))
  for i, letter in letters {
    expect level.traces[i].strokes == forecast.trace(letter).strokes

    // Each letter's own hint is enough to cover it.
    own_dots = lettering.dots_of([letter])
    expect forecast.score(own_dots, puffs_along([level.traces[i]]) else []).covered == own_dots.size
  }

  needed = level.answer.size
  expect Level(greeting, Forecast { ..forecast, vapor: needed - 1 }) fails Misfit.too_much_vapor(
    needed
  )
  extras.size
}

const alphabet = "ABCDEFGHIJKLMNOPQRSTUVWXYZ!?"

type LetterIndex = Int where 0 <= it < 28
type Spelling = List<LetterIndex> where 1 <= it.size <= 7

test "a fair greeting is accepted, in any sky" (weather: Weather, spelling: Spelling) {
  _ = expect_accepted_if_fair(spelling.map(i => alphabet[i..i + 1]).join(""), weather.forecast())
}

// The eight skies seldom stretch a stroke that far, and this pair of eddies often does.
test "a fair greeting is accepted, however many dots its strokes miss" {
  set_time_limit(2m)
  var extras = List<Int>()
  for spin in [-0.85, -0.95] {
    wind = Wind { currents: [:eddy(200.0, 0.0, 735.0, spin), :eddy(800.0, 600.0, 735.0, spin)] }
    rack = Forecast { ..steady, wind, banner: Banner { ..steady.banner, height: 100.0 } }
    for i in 0..alphabet.size - 1 {
      extras.push(expect_accepted_if_fair(alphabet[i..i + 2], rack))
    }
  }

  expect extras.count(count => count == 1) >= 3 and extras.count(count => count > 1) >= 3
}
