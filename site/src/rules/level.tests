import ./fixtures { letter_l, spots, steady }
import ./wind { Current }

fn blowing(current: Current) -> Forecast {
  Forecast { ..steady, wind: Wind { currents: [current] } }
}

test "the answer is the greeting, moved upwind" {
  level = letter_l()
  stem = List.filled_by(20, i => (251, 205 + 10 * i))
  foot = List.filled_by(10, i => (251 + 10 * i, 395)) + [(349, 395)]
  expect level.dots.size == 16
  expect level.answer == spots(stem + foot)
}

test "a greeting needs all of its vapor, and no more" {
  expect Level("L", Forecast { ..steady, vapor: 31 }).answer.size == 31
  expect Level("L", Forecast { ..steady, vapor: 30 }) fails Refusal.too_much_vapor(31)
}

test "a greeting that would have to start outside the sky is refused" {
  expect Level("L", blowing(:breeze(225.0, 0.0))).answer[0].x == 1
  expect Level("L", blowing(:breeze(226.0, 0.0))) fails Refusal.outside_sky
  expect Level("L", blowing(:breeze(0.0, -104.0))) fails Refusal.outside_sky
}

test "a greeting that the wind would tear is refused" {
  whirl = Forecast { ..blowing(:eddy(480.0, 380.0, 120.0, 28.0)), vapor: 9999 }
  expect Level("L", whirl) fails Refusal.torn_apart
}

test "a greeting that can't be lettered is refused" {
  expect Level("", steady) fails Refusal.misprint(:blank)
  expect Level("L8", steady) fails Refusal.misprint(:unknown_letter('8'))
}
