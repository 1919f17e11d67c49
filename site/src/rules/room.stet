// Finds room for a greeting that doesn't fit its sky's banner. Bests and links depend on where each
// greeting goes, so this rule can't change. README.md has it in words.
import ./airspace { Airspace, is_in_view }
import ./lettering { Misprint }
import ./level { Forecast, Level, Refusal }
import ./sky
import ./vector { Vector }

const most_lines = 3

// The places that are tried are this many pixels apart.
const place_gap = 5

pub fn find(greeting: Str, forecast: Forecast) -> Level fails Refusal {
  claim if succeeds { result.greeting == greeting and result.has_room_in(forecast) }
  claim if succeeds { result.dots.all(is_in_view) }

  search(greeting, forecast) catch Misprint(misprint) { fail Refusal.misprint(misprint) }
}

fn search(greeting: Str, forecast: Forecast) -> Level {
  airspace = Airspace(forecast.wind, forecast.arrival)
  var refusal = Refusal.no_room
  for count in 1..=most_lines {
    for lines in lettering.breakings(greeting, count) {
      for top in open_places(lines, airspace) {
        level = Level.given_room(greeting, lines, top, forecast) catch Refusal(reason) {
          refusal = reason
          continue
        }

        if level.dots.all(is_in_view) { return level }
      }
    }
  }

  var wide = List<Text>()
  for word in greeting.words() {
    if not wide.has(word) and open_places([word], airspace).is_empty() { wide.push(word) }
  }

  fail if wide.is_empty() { refusal } else { Refusal.too_wide(wide) }
}

// The one that's nearest to their average comes first, since it has room on every side.
fn open_places(lines: [Text], airspace: Airspace) -> List<Vector> {
  dots = lettering.dots_of(lettering.stack(lines, Vector {}))

  // The outermost dots are the likeliest to rule a place out.
  outer_first = dots.sorted_by(dot => -dot.x.abs().to_int_clamped())
  var places = List<(Int, Int)>()
  for y in 0..sky.height by place_gap {
    for x in 0..sky.width by place_gap {
      top = Vector { x: F64(x), y: F64(y) }
      if outer_first.all(dot => airspace.is_open(top + dot)) { places.push((x, y)) }
    }
  }

  (count, sum_x, sum_y) = (places.size, places.sum(place => place.0), places.sum(place => place.1))
  places
    .sorted_by(((x, y)) => (x * count - sum_x).pow(2) + (y * count - sum_y).pow(2))
    .map(((x, y)) => Vector { x: F64(x), y: F64(y) })
}
