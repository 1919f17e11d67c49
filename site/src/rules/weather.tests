import random
import ./score
import ./sky { Spot }

test "each sky has its own greeting, and vapor to spare" {
  weather = each(Weather.all)
  level = weather.puzzle().level
  expect level.greeting == weather.greeting
  expect level.answer.size * 5 <= weather.vapor * 4
}

test "a hand that's up to 4 pixels out still earns every star" {
  level = each(Weather.all).puzzle().level
  var rng = random.new(7), shaky = List<Spot>()
  for puff in level.answer {
    if Spot.at(puff.x + rng.below(9) - 4, puff.y + rng.below(9) - 4) is some(spot) {
      shaky.push(spot)
    }
  }

  expect score.stars(level.forecast.score(level.dots, shaky).points(), level.dots.size) == 3
}

test "tracing the dots, as if there were no wind, earns no star" {
  level = each(Weather.all).puzzle().level
  on_the_dots = level.dots.filter_map(dot => Spot.near(dot))
  expect score.stars(level.forecast.score(level.dots, on_the_dots).points(), level.dots.size) == 0
}
