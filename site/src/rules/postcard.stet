// A drawing, spelled out to fit in a link. Each coordinate is two digits in base 32.
import ./sky { Spot }
import ./weather { Puzzle }

const digits = "0123456789abcdefghijklmnopqrstuv"

// The part of a link that names a puzzle and a drawing. It has no score, so none can be forged.
pub fn query(puzzle: Puzzle, puffs: [Spot]) -> Text {
  greeting = puzzle.level.greeting.replace(" ", "%20").replace("?", "%3F")
  "?sky={puzzle.weather.name}&greeting={greeting}&cloud={encode(puffs)}"
}

fn encode(puffs: [Spot]) -> Text {
  var text = ""
  for puff in puffs {
    for digit in [puff.x / 32, puff.x % 32, puff.y / 32, puff.y % 32] {
      text.add(digits[digit..digit + 1])
    }
  }

  text
}

pub fn decode(text: Str) -> List<Spot>? {
  if text.size % 4 != 0 { return none }

  var puffs = List<Spot>()
  for four in text.bytes.chunks(4) {
    puffs.push(try Spot.at(try number(four[0], four[1]), try number(four[2], four[3])))
  }

  puffs
}

fn number(high: u8, low: u8) -> Int? { (try digits.find(high)) * 32 + (try digits.find(low)) }
