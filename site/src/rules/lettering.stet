// Lays a greeting out in the sky, as strokes and as the dots that have to be covered.
import unicode
import ./alphabet { Glyph, Stroke, letter_height }
import ./vector { Vector }

pub const most_characters = 30

// The gap between letters, in the alphabet's units.
const letter_gap = 3.6

// Shorter letters than this would be filled in by their own puffs.
const least_height = 90.0

const dot_gap = 19.0

// The part of the sky where a greeting goes. One that's too wide for it is made smaller.
pub data Banner { center: Vector, width: F64, height: F64 }

pub data Letter { strokes: List<Stroke> }

pub type Misprint = blank | unknown_letter(Char) | too_many_characters(Int) | too_long

// What someone typed, in capitals and with single spaces, and with each accent joined to its
// letter.
pub fn tidy(typed: Str) -> Text {
  var letters = List<Char>()
  for next in typed.words().list().join(" ").chars {
    if letters.last() is some(last) and unicode.compose_chars(last, next) is some(joined) {
      letters[letters.size - 1] = joined
    } else {
      letters.push(next)
    }
  }

  letters.map(letter => "{usual_form(letter)}").join("")
}

// A character that can't be written stays as it was typed, so that it's refused by that name.
fn usual_form(letter: Char) -> Char {
  usual = match letter {
    '’' | '‘' => '\''
    'a'..='z' | 'à'..='ü' => unicode.upper_char(letter)
    else => return letter
  }

  if alphabet.glyph(usual) is none { letter } else { usual }
}

// The letters that show, so without the spaces.
pub fn lay_out(greeting: Str, banner: Banner) -> List<Letter> {
  glyphs = spell(greeting)
  units_wide = glyphs.sum(glyph => glyph.width + letter_gap) - letter_gap
  scale = min(banner.height / letter_height, banner.width / max(units_wide, 1.0))
  if scale * letter_height < least_height { fail Misprint.too_long }

  var letters = List<Letter>()
  var corner = banner.center - Vector { x: units_wide, y: letter_height } * (scale / 2.0)
  for glyph in glyphs {
    if not glyph.strokes.is_empty() { letters.push(place(glyph, corner, scale)) }
    corner.x += (glyph.width + letter_gap) * scale
  }

  letters
}

fn spell(greeting: Str) -> List<Glyph> {
  if greeting.trim().is_empty() { fail Misprint.blank }

  var glyphs = List<Glyph>()
  for letter in greeting.chars {
    glyphs.push(alphabet.glyph(letter) else fail Misprint.unknown_letter(letter))
  }

  if glyphs.size > most_characters { fail Misprint.too_many_characters(glyphs.size) }
  glyphs
}

fn place(glyph: Glyph, corner: Vector, scale: F64) -> Letter {
  Letter {
    strokes: glyph.strokes.map(stroke => Stroke {
      points: stroke.points.map(point => corner + point * scale),
    }),
  }
}

// Where strokes meet, they share a dot.
pub fn dots_of(letters: [Letter]) -> List<Vector> {
  var dots = List<Vector>()
  for letter in letters {
    for point in letter.strokes.flat_map(stroke => stroke.sampled(dot_gap)) {
      if dots.all(dot => dot.distance_to(point) > dot_gap * 0.6) { dots.push(point) }
    }
  }

  dots
}
