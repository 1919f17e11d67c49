// The greetings of their own that a player has flown or begun, going by what's saved.
import ./alphabet
import ./attempt { fly }
import ./logbook { Logbook }
import ./sky { Spot }
import ./weather { Puzzle, Weather }

pub data Entry { weather: Weather, greeting: Text }

pub fn Entry.key(self) -> Text { @weather.key_of(@greeting) }

// An accent only breaks a tie, so that ÉMILE comes before ZOE.
fn Entry.rank(self) -> (Text, Text, Int) {
  (
    @greeting.chars.list().map(letter => "{alphabet.plain(letter)}").join(""),
    @greeting,
    Int(@weather),
  )
}

// The puzzles that these keys name, apart from the skies' own.
pub fn entries(keys: [Text]) -> List<Entry> {
  claim every entry: Entry {
    result.has(entry) == (keys.has(entry.key()) and entry.greeting != entry.weather.greeting)
  }

  // A greeting that's in the journal, the spares and the drawings is still listed once.
  claim every entry: Entry { result.count(other => other == entry) <= 1 }
  claim every i in 1..result.size { result[i - 1].rank() <= result[i].rank() }

  var found = List<Entry>()
  for key in keys {
    entry = named_by(key) else continue
    if entry.greeting != entry.weather.greeting and not found.has(entry) { found.push(entry) }
  }

  found.sorted_by(entry => entry.rank())
}

fn named_by(key: Str) -> Entry? {
  claim every entry: Entry { (result == entry) == (entry.key() == key) }

  (sky, some(greeting)) = key.cut(':') else return none
  Entry { weather: try Weather.from_name(sky), greeting }
}

// All that's saved under an entry's key.
pub data Saved { entry: Entry, logbook: Logbook, spares: List<List<Spot>>, has_drawing: Bool }

// An entry is `void` if damage has left it no puzzle, or neither a best nor a drawing.
pub type Standing = best(points: Int, dots: Size, stars: Size) | not_flown | void

// This traces the greeting and flies its best, so it takes a while.
pub fn Saved.standing(self) -> Standing {
  level = Puzzle(@entry.weather, @entry.greeting).level catch _ { return :void }
  if fly(level, @logbook.with_spares(level, @spares).best) is some(best) {
    return :best(best.points(), level.dots.size, best.stars)
  }

  if @has_drawing { :not_flown } else { :void }
}
