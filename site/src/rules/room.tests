import ./fixtures { characters, steady }
import ./level { Misfit, vapor_with_room }
import ./weather { Puzzle, Weather }

fn offered(greeting: Str, weather: Weather) -> Level? {
  Puzzle(weather, greeting).level catch _ { return none }
}

fn offers(typed: Str) -> List<Level> {
  Weather.all.filter_map(weather => offered(lettering.tidy(typed), weather))
}

test "everyday greetings are offered in at least six skies" {
  for typed in ["Happy birthday", "Welcome home", "Bon voyage", "Hello Anna", "Get well soon"] {
    expect offers(typed).size >= 6
  }

  for typed in ["Happy 40th", "I’m home", "Mum & Dad", "José"] { expect offers(typed).size >= 6 }
}

test "a long name has one line, and a long greeting has three" {
  expect offers("Alexander").count(level => level.lines == ["ALEXANDER"]) >= 3
  expect offers("Happy birthday Anna").count(it => it.lines == ["HAPPY", "BIRTHDAY", "ANNA"]) >= 3
}

test "in Thermal, HAPPY is above BIRTHDAY, and the hints go in reading order" {
  level = Puzzle(:noon, "HAPPY BIRTHDAY").level
  expect level.forecast.arrival == 120 and level.traces.size == 13

  // Each of these letters begins at its left edge.
  starts = level.traces.map(trace => level.forecast.wind.carry(trace.strokes[0][0], 120))
  for i in 1..13 { expect (starts[i].x > starts[i - 1].x) == (i != 5) }
  expect starts[..5].all(upper => starts[5..].all(lower => upper.y + 35.0 < lower.y))
  expect level.traces.map(trace => trace.strokes.size) == [3, 3, 2, 2, 3, 3, 3, 3, 2, 3, 2, 3, 3]
}

test vapor_with_room {
  343, 230 => 430
  320, 230 => 400
  321, 230 => 410
  183, 230 => 230
  100, 230 => 230
}

test "a greeting that fits the banner stays there, with the sky's vapor" {
  (sophie, thanks) = (Puzzle(:noon, "SOPHIE").level, Puzzle(:night, "THANK YOU").level)
  expect (sophie.dots.size, sophie.answer.size, sophie.forecast.vapor) == (89, 185, 230)
  expect (thanks.dots.size, thanks.answer.size, thanks.forecast.vapor) == (99, 280, 400)
  expect thanks.lines == ["THANK YOU"]
}

// A Q's tail is the lowest stroke of the first alphabet, and no line is wider than its banner.
test "nothing that the first alphabet can put on a banner is out of view" {
  banner = each(Weather.all).forecast().banner
  for across in 0..=100 {
    x = banner.center.x + banner.width * (F64(across) / 100.0 - 0.5)
    for down in [-0.5, 0.55] {
      expect is_in_view(Vector { x, y: banner.center.y + banner.height * down })
    }
  }
}

test "each kind of misfit is given room" {
  (dawn, morning, sunset) =
    (Weather.dawn.forecast(), Weather.morning.forecast(), Weather.sunset.forecast())
  expect Level("ANNA", dawn) fails Misfit.too_much_vapor(152)
  expect Level("SOPHIE", dawn) fails Misfit.too_long
  expect Level("SOPHIE", sunset) fails Misfit.outside_sky
  expect not Level("ÇA!", morning).dots.all(is_in_view)
  for (weather, greeting) in [
    (Weather.dawn, "ANNA"),
    (Weather.dawn, "SOPHIE"),
    (Weather.sunset, "SOPHIE"),
    (Weather.morning, "ÇA!"),
  ] {
    expect Puzzle(weather, greeting).level.dots == find(greeting, weather.forecast()).dots
  }
}

test "a refusal names each word that's too wide by itself, once" {
  weather = each(Weather.all)
  expect Puzzle(weather, "CONGRATULATIONS JO") fails Refusal.too_wide(["CONGRATULATIONS"])
  expect Puzzle(weather, "WWWWWWWWW MMMMMMMMMM WWWWWWWWW") fails Refusal.too_wide([
    "WWWWWWWWW", "MMMMMMMMMM",
  ])
}

test "a word can be too wide for one wind, and words that each fit can be too many" {
  expect Puzzle(:dawn, "HI ALEXANDER") fails Refusal.too_wide(["ALEXANDER"])
  expect Puzzle(:noon, "WWWWW WWWWW WWWWW WWWWW") fails Refusal.no_room
}

test "a greeting can have 30 characters, and no more" {
  expect Puzzle(:night, "I ".repeat(14) + "II").level.lines.size == 2
  expect Puzzle(:night, "I ".repeat(15) + "I") fails Refusal.misprint(:too_many_characters(31))
}

test "a greeting is put in the middle of the room that it has" {
  // The breeze leaves room from 204 to 982 across, and the balloon from 18 to 377 down. This is
  // 658.8 wide and 90 tall, so its top's middle can be from 535 to 650, and from 20 to 285.
  level = find("HHHHHHHH", steady)
  expect level.dots[0].distance_to(Vector { x: 590.0 - 329.4, y: 150.0 }) < 0.001
}

// A slow search, which traces every dot back, and wants a little more room than the real one does.
fn surely_fits(lines: [Text], forecast: Forecast) -> Bool {
  dots = lettering.dots_of(lettering.stack(lines, Vector {}))
  for y in 20..450 by 20 {
    for x in 20..1000 by 20 {
      moved = dots.map(dot => dot + Vector { x: F64(x), y: F64(y) })
      if moved.all(is_in_view) and moved.reversed().all(dot => {
        start = forecast.wind.trace_back(dot, forecast.arrival)
        10.0 < start.x < 990.0 and 10.0 < start.y < 590.0
      }) {
        return true
      }
    }
  }

  false
}

type CharacterIndex = Int where 0 <= it < 68
type Word = List<CharacterIndex> where 1 <= it.size <= 9
type Words = List<Word> where 1 <= it.size <= 4

test "any greeting takes the fewest lines that work, and its hints write it" (
  weather: Weather,
  words: Words,
) {
  set_time_limit(3m)
  letters = characters.chars.list()
  greeting = words.map(word => word.map(i => "{letters[i]}").join("")).join(" ")
  if greeting.char_count() > 30 { return }

  forecast = weather.forecast()
  found = offered(greeting, weather)
  for count in 1..(found?.lines.size else 4) {
    expect not lettering.breakings(greeting, count).any(lines => surely_fits(lines, forecast))
  }

  level = found else return
  expect level.lines.join(" ") == greeting and level.lines.size <= 3
  expect level.traces.size == words.sum(word => word.size)
  expect level.dots.all(is_in_view) and level.answer.size <= level.forecast.vapor
  expect forecast.score(level.dots, level.answer).points() == level.dots.size
}
