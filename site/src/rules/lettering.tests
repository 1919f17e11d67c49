const banner = Banner { center: Vector { x: 500.0, y: 300.0 }, width: 600.0, height: 190.0 }

fn dots(greeting: Str) -> List<(F64, F64)> {
  dots_of(lay_out(greeting, banner)).map(dot => (dot.x.round_to(1), dot.y.round_to(1)))
}

test "an L is dotted down its stem and along its foot, with one dot at the corner" {
  stem = List.filled_by(11, i => (450.6, 205.0 + 19.0 * F64(i)))
  foot = [470.4, 490.1, 509.9, 529.6, 549.4].map(x => (x, 395.0))
  expect dots("L") == stem + foot
}

test "a long greeting shrinks to the banner's width" {
  xs = dots("HELLE").map(dot => dot.0)
  expect xs.min() == 200.0 and xs.max() == 800.0
}

test "a space leaves a gap, and isn't a letter" {
  expect lay_out("I I", banner).size == 2
  expect dots("I I").map(dot => dot.0).min() == 355.6
}

test "every letter can be written, inside the banner" {
  for letter in "ABCDEFGHIJKLMNOPQRSTUVWXYZ!?".chars {
    found = dots("{letter}")
    expect found.size >= 8
    expect found.all(((x, y)) => 400.0 < x < 600.0 and 205.0 <= y <= 405.0)
  }
}

test "a greeting that can't be lettered says why" {
  expect lay_out("  ", banner) fails Misprint.blank
  expect lay_out("HÉ", banner) fails Misprint.unknown_letter('É')
  expect lay_out("GOOD MORNING", banner) fails Misprint.too_long
}

expect tidy("  hi   Mum! ") == "HI MUM!"
