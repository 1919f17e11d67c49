// A drawing, spelled out to fit in a link. Each coordinate is two digits in base 32.
import ./sky { Spot }
import ./weather { Puzzle }

const digits = "0123456789abcdefghijklmnopqrstuv"

const plain_in_a_link = ascii_set_where(c => c is 'A'..='Z' | '0'..='9' | '!' | '.' | '-')

// The part of a link that names a puzzle and a drawing. It has no score, so none can be forged.
pub fn query(puzzle: Puzzle, puffs: [Spot]) -> Text {
  greeting = puzzle.level.greeting.percent_encode(keep: plain_in_a_link)
  "?sky={puzzle.weather.name}&greeting={greeting}&cloud={encode(puffs)}"
}

// The puff that the characters at this position spell.
spec fn puff_at(text: [u8], at: Int) -> Spot? {
  if at < 0 or at + 4 > text.size { return none }
  Spot.at(try number(text[at], text[at + 1]), try number(text[at + 2], text[at + 3]))
}

spec fn spells(text: [u8], puffs: [Spot]) -> Bool {
  text.size == 4 * puffs.size and every i, puff in puffs { puff_at(text, 4 * i) == puff }
}

// The count of puffs comes first, so that a link which is cut short can't pass for a shorter
// drawing. Nor can it pass for an old link, which has no count, since "x" isn't a digit.
pub fn encode(puffs: [Spot]) -> Text { "x{puffs.size}-{spell(puffs)}" }

pub fn decode(text: Str) -> List<Spot>? {
  counted = text.strip_prefix("x") else return read_spelling(text)
  (count, some(spelling)) = counted.cut('-') else return none
  puffs = try read_spelling(spelling)
  if count.to_int() == puffs.size { puffs } else { none }
}

fn spell(puffs: [Spot]) -> Text {
  claim spells(result, puffs)

  var text = ""
  for done, puff in puffs {
    invariant spells(text, puffs[..done])

    for digit in [puff.x / 32, puff.x % 32, puff.y / 32, puff.y % 32] {
      text.add(digits[digit..digit + 1])
    }
  }

  text
}

fn read_spelling(text: Str) -> List<Spot>? {
  claim if result is some(puffs) { spells(text, puffs) }
  claim if result is none and text.size % 4 == 0 {
    any i in 0..text.size / 4 { puff_at(text, 4 * i) is none }
  }

  if text.size % 4 != 0 { return none }

  var puffs = List<Spot>()
  for four in text.bytes.chunks(4) {
    puffs.push(try Spot.at(try number(four[0], four[1]), try number(four[2], four[3])))
  }

  puffs
}

// A friend gets the drawing that was sent, puff for puff.
pub proof fn reads_back(puffs: [Spot]) { claim decode(encode(puffs)) == puffs }

// So does someone who opens an old link.
pub proof fn old_form_reads_back(puffs: [Spot]) { claim decode(spell(puffs)) == puffs }

// Nobody is shown part of a drawing, wherever its link is cut.
pub proof fn no_cut_plays(puffs: [Spot], cut: Str) {
  require encode(puffs).starts_with(cut) and 0 < cut.size < encode(puffs).size
  claim decode(cut) is none
}

fn number(high: u8, low: u8) -> Int? { (try digits.find(high)) * 32 + (try digits.find(low)) }
