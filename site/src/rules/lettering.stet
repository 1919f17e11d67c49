// Lays a greeting out in the sky, as strokes and as the dots that have to be covered.
import unicode
import ./alphabet { Glyph, Stroke, letter_height }
import ./vector { Vector }

pub const most_characters = 30

// The gap between letters, in the alphabet's units.
const letter_gap = 3.6

// The gap between lines is twice a puff's reach, so that no puff covers dots of both.
const line_gap = 4.0

// Shorter letters than this would be filled in by their own puffs.
const least_height = 90.0

const dot_gap = 19.0

// The part of the sky where a greeting goes. One that's too wide for it is made smaller.
pub data Banner { center: Vector, width: F64, height: F64 }

pub data Letter { strokes: List<Stroke> }

pub type Misprint = blank | unknown_letter(Char) | too_many_characters(Int)

pub data TooLongForBanner {}

// What someone typed, in capitals and with single spaces, and with each accent joined to its
// letter.
pub fn tidy(typed: Str) -> Text {
  var letters = List<Char>()
  for next in typed.words().list().join(" ").chars {
    if letters.last() is some(last) and unicode.compose_chars(last, next) is some(joined) {
      letters[letters.size - 1] = joined
    } else {
      letters.push(next)
    }
  }

  letters.map(letter => "{usual_form(letter)}").join("")
}

// A character that can't be written stays as it was typed, so that it's refused by that name.
fn usual_form(letter: Char) -> Char {
  usual = match letter {
    '’' | '‘' => '\''
    'a'..='z' | 'à'..='ü' => unicode.upper_char(letter)
    else => return letter
  }

  if alphabet.glyph(usual) is none { letter } else { usual }
}

// One line, as large as the banner allows.
pub fn lay_out(greeting: Str, banner: Banner) -> List<Letter> {
  glyphs = spell(greeting)
  scale = min(banner.height / letter_height, banner.width / max(width_of(glyphs), 1.0))
  if scale * letter_height < least_height { fail TooLongForBanner {} }

  line_of(glyphs, banner.center, scale)
}

// The letters that show, so without the spaces.
fn line_of(glyphs: [Glyph], center: Vector, scale: F64) -> List<Letter> {
  var letters = List<Letter>()
  var corner = center - Vector { x: width_of(glyphs), y: letter_height } * (scale / 2.0)
  for glyph in glyphs {
    if not glyph.strokes.is_empty() { letters.push(place(glyph, corner, scale)) }
    corner.x += (glyph.width + letter_gap) * scale
  }

  letters
}

fn width_of(glyphs: [Glyph]) -> F64 { glyphs.sum(glyph => glyph.width + letter_gap) - letter_gap }

// Lines of the smallest letters, in reading order. `top` is the middle of their upper edge.
pub fn stack(lines: [Text], top: Vector) -> List<Letter> {
  scale = least_height / letter_height
  var letters = List<Letter>(), y = top.y
  for line in lines {
    glyphs = spell(line)
    ys = glyphs.flat_map(glyph => glyph.strokes.flat_map(it => it.points.map(point => point.y)))
    highest = min(ys.min() else 0.0, 0.0)
    lowest = max(ys.max() else 0.0, letter_height)
    center = Vector { x: top.x, y: y + (letter_height / 2.0 - highest) * scale }
    letters.append(line_of(glyphs, center, scale))
    y += (lowest - highest + line_gap) * scale
  }

  letters
}

// Every way to break a greeting at its spaces into so many lines. The narrowest comes first.
pub fn breakings(greeting: Str, count: Int) -> List<List<Text>> {
  var found = List<(Int, List<Text>)>()
  for lines in splits(greeting.words().list(), count) {
    widest = lines.map(line => width_of(spell(line))).max() else 0.0

    // Widths are in whole tenths, so that rounding can't break a tie.
    found.push(((widest * 10.0).round().to_int_clamped(), lines))
  }

  found.sorted_by(it => it.0).map(it => it.1)
}

fn splits(words: [Str], count: Int) -> List<List<Text>> {
  if count == 1 { return [[words.join(" ")]] }

  var found = List<List<Text>>()
  for taken in 1..words.size {
    for rest in splits(words[taken..], count - 1) { found.push([words[..taken].join(" ")] + rest) }
  }

  found
}

fn spell(greeting: Str) -> List<Glyph> {
  if greeting.trim().is_empty() { fail Misprint.blank }

  var glyphs = List<Glyph>()
  for letter in greeting.chars {
    glyphs.push(alphabet.glyph(letter) else fail Misprint.unknown_letter(letter))
  }

  if glyphs.size > most_characters { fail Misprint.too_many_characters(glyphs.size) }
  glyphs
}

fn place(glyph: Glyph, corner: Vector, scale: F64) -> Letter {
  Letter {
    strokes: glyph.strokes.map(stroke => Stroke {
      points: stroke.points.map(point => corner + point * scale),
    }),
  }
}

// Where strokes meet, they share a dot.
pub fn dots_of(letters: [Letter]) -> List<Vector> {
  var dots = List<Vector>()
  for letter in letters {
    for point in letter.strokes.flat_map(stroke => stroke.sampled(dot_gap)) {
      if dots.all(dot => dot.distance_to(point) > dot_gap * 0.6) { dots.push(point) }
    }
  }

  dots
}
