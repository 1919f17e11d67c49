import ./fixtures { accented, characters }

const banner = Banner { center: Vector { x: 500.0, y: 300.0 }, width: 600.0, height: 190.0 }

fn dots(greeting: Str) -> List<(F64, F64)> {
  dots_of(lay_out(greeting, banner)).map(dot => (dot.x.round_to(1), dot.y.round_to(1)))
}

test "an L is dotted down its stem and along its foot, with one dot at the corner" {
  stem = List.filled_by(11, i => (450.6, 205.0 + 19.0 * F64(i)))
  foot = [470.4, 490.1, 509.9, 529.6, 549.4].map(x => (x, 395.0))
  expect dots("L") == stem + foot
}

test "a long greeting shrinks to the banner's width" {
  xs = dots("HELLE").map(dot => dot.0)
  expect xs.min() == 200.0 and xs.max() == 800.0
}

test "a space leaves a gap, and isn't a letter" {
  expect lay_out("I I", banner).size == 2
  expect dots("I I").map(dot => dot.0).min() == 355.6
}

test "every letter can be written, inside the banner" {
  for letter in "ABCDEFGHIJKLMNOPQRSTUVWXYZ!?".chars {
    found = dots("{letter}")
    expect found.size >= 8
    expect found.all(((x, y)) => 400.0 < x < 600.0 and 205.0 <= y <= 405.0)
  }
}

test "a greeting that can't be lettered says why" {
  expect lay_out("  ", banner) fails Misprint.blank
  expect lay_out("HØ", banner) fails Misprint.unknown_letter('Ø')
  expect lay_out("GOOD MORNING", banner) fails TooLongForBanner {}
}

expect tidy("  hi   Mum! ") == "HI MUM!"
expect tidy("I’m ‘ere") == "I'M 'ERE"
expect tidy("josé") == "JOSÉ" and tidy("JOSE\u{301}") == "JOSÉ" and tidy("Jose") == "JOSE"

test "each accented letter is the same, small or capital, and in one piece or two" {
  typed = each(unicode.lower(accented), unicode.nfd(accented), unicode.nfd(unicode.lower(accented)))
  expect tidy(typed) == accented
}

test "tidying twice changes nothing more" (typed: Text) { expect tidy(tidy(typed)) == tidy(typed) }

test "no character but the listed ones and their other forms can be written" {
  allowed = characters + unicode.lower(characters) + "’‘"
  for code in 0x21..0x2200 {
    letter = Char.of(code) else continue
    if allowed.contains("{letter}") {
      expect spell(tidy("{letter}")).size == 1
    } else {
      expect spell(tidy("{letter}")) fails Misprint.unknown_letter(letter)
    }
  }
}

test "an accent that makes an unlisted letter is refused by that letter's name" {
  expect spell(tidy("n\u{301}")) fails Misprint.unknown_letter('ń')
}

test "a greeting can have 30 characters, counting its spaces and not its accents" {
  expect spell(tidy("e\u{301} ".repeat(14) + "  ee")).size == 30
  expect spell(tidy("e ".repeat(15) + "e")) fails Misprint.too_many_characters(31)
}

test "no two characters have the same dots" {
  shapes = characters.chars.list().map(letter => "{dots("{letter}")}")
  expect Set.of(shapes).size == characters.char_count()
}

test "an accent follows its letter's own strokes, and only a cedilla touches them" {
  for letter in accented.chars {
    [base] = lay_out(unicode.nfd("{letter}").first_bytes(1), banner) else panic("one letter")
    [whole] = lay_out("{letter}", banner) else panic("one letter")
    (own, accent) = (whole.strokes[..base.strokes.size], whole.strokes[base.strokes.size..])
    expect dots_of([Letter { strokes: own }]).size == dots_of([base]).size and accent.size > 0

    // The letter's top is at 205 and its foot at 395. A unit is 19 pixels.
    ys = accent.flat_map(stroke => stroke.points.map(point => point.y))
    expect ys.all(y => if letter == 'Ç' { y >= 395.0 } else { y <= 205.0 - 3.7 * 19.0 })
  }
}

test breakings {
  "GET WELL SOON", 1 => [["GET WELL SOON"]]
  "GET WELL SOON", 2 => [["GET WELL", "SOON"], ["GET", "WELL SOON"]]
  "GET WELL SOON", 3 => [["GET", "WELL", "SOON"]]
  "HO HO HO", 2      => [["HO", "HO HO"], ["HO HO", "HO"]]
  "MARY-JANE", 2     => []
  "MARY JANE", 3     => []
}

// The left, right, top and bottom of these letters.
fn bounds(letters: [Letter]) -> List<F64> {
  points = letters.flat_map(letter => letter.strokes.flat_map(stroke => stroke.points))
  (xs, ys) = (points.map(point => point.x.round_to(1)), points.map(point => point.y.round_to(1)))
  [xs.min(), xs.max(), ys.min(), ys.max()].filter_map(edge => edge)
}

test "stacked lines are 90 pixels tall, 36 apart and centered on each other" {
  letters = stack(["HI", "L"], Vector { x: 500.0, y: 100.0 })
  expect bounds(letters[..2]) == [438.8, 561.2, 100.0, 190.0]
  expect bounds(letters[2..]) == [476.6, 523.4, 226.0, 316.0]
}

test "whatever hangs from one line, or stands on the next, they're at least 36 pixels apart" {
  for upper in characters.chars {
    for lower in characters.chars {
      [one, other] = stack(["{upper}", "{lower}"], Vector { y: 20.0 }) else panic("two letters")
      expect bounds([one])[2] >= 20.0 and bounds([other])[2] - bounds([one])[3] > 35.8
    }
  }
}
