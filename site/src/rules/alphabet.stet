// The cloud folk's handwriting. A letter is 10 units tall, and its strokes are separated by "|".
// A stroke goes through its points, but only leans toward one that's marked "~", to make a curve.
// No stroke has a corner, so that every corner is the end of one and gets a dot.
import ./vector { Vector }

pub const letter_height = 10.0

const points_per_curve = 8

pub data Stroke { points: List<Vector> }
pub data Glyph { strokes: List<Stroke>, width: F64 }

table outline(letter: Char) -> Str? {
  'A'  => "0,10 3.5,0 | 3.5,0 7,10 | 1.05,7 5.95,7"
  'B'  => "0,0 0,10 | 0,0 2,0 ~5,0 5,2.4 ~5,4.8 2,4.8 | 0,4.8 2,4.8 ~6,4.8 6,7.4 ~6,10 2,10 0,10"
  'C'  => "6.5,1.2 ~5.5,0 4,0 ~0,0 0,5 ~0,10 4,10 ~5.5,10 6.5,8.8"
  'D'  => "0,0 0,10 | 0,0 2,0 ~6.5,0 6.5,5 ~6.5,10 2,10 0,10"
  'E'  => "0,0 0,10 | 0,0 5.5,0 | 0,5 4.5,5 | 0,10 5.5,10"
  'F'  => "0,0 0,10 | 0,0 5.5,0 | 0,5 4.5,5"
  'G'  => "6.5,1 ~5.5,0 4,0 ~0,0 0,5 ~0,10 3.8,10 ~7,10 7,5.6 | 7,5.6 4,5.6"
  'H'  => "0,0 0,10 | 0,5 6,5 | 6,0 6,10"
  'I'  => "0,0 4,0 | 2,0 2,10 | 0,10 4,10"
  'J'  => "5,0 5,7 ~5,10 2.5,10 ~0,10 0,7.5"
  'K'  => "0,0 0,10 | 5.5,0 0,5 | 0,5 6,10"
  'L'  => "0,0 0,10 | 0,10 5.2,10"
  'M'  => "0,10 0,0 | 0,0 4.2,7 | 4.2,7 8.4,0 | 8.4,0 8.4,10"
  'N'  => "0,10 0,0 | 0,0 6.5,10 | 6.5,10 6.5,0"
  'O'  => "3.5,0 ~0,0 0,5 ~0,10 3.5,10 ~7,10 7,5 ~7,0 3.5,0"
  'P'  => "0,0 0,10 | 0,0 2,0 ~6,0 6,2.8 ~6,5.6 2,5.6 0,5.6"
  'Q'  => "3.5,0 ~0,0 0,5 ~0,10 3.5,10 ~7,10 7,5 ~7,0 3.5,0 | 4,7 7.5,10.5"
  'R'  => "0,0 0,10 | 0,0 2,0 ~6,0 6,2.7 ~6,5.4 2,5.4 0,5.4 | 2.6,5.4 6,10"
  'S'  => "5.6,1 ~4.6,0 3,0 ~0.2,0 0.2,2.5 ~0.2,4.3 3,5 ~6,5.7 6,7.5 ~6,10 3,10 ~1,10 0,8.8"
  'T'  => "0,0 7,0 | 3.5,0 3.5,10"
  'U'  => "0,0 0,6.5 ~0,10 3.2,10 ~6.4,10 6.4,6.5 6.4,0"
  'V'  => "0,0 3.5,10 | 3.5,10 7,0"
  'W'  => "0,0 2.4,10 | 2.4,10 5,2.5 | 5,2.5 7.6,10 | 7.6,10 10,0"
  'X'  => "0,0 6.5,10 | 6.5,0 0,10"
  'Y'  => "0,0 3.3,5.2 | 6.6,0 3.3,5.2 | 3.3,5.2 3.3,10"
  'Z'  => "0,0 6,0 | 6,0 0,10 | 0,10 6,10"
  '!'  => "0,0 0,6.2 | 0,10"
  '?'  => "0,2 ~0.4,0 2.6,0 ~5.2,0 5.2,2.3 ~5.2,3.7 3.8,4.5 ~2.6,5.2 2.6,6.4 | 2.6,10"
  '0'  => "2.7,0 ~0,0 0,3.2 0,6.8 ~0,10 2.7,10 ~5.4,10 5.4,6.8 5.4,3.2 ~5.4,0 2.7,0"
  '1'  => "0,2.6 3,0 | 3,0 3,10"
  '2'  => "0,2.2 ~0.4,0 3,0 ~5.8,0 5.8,2.6 ~5.8,4.2 3.8,6.2 0,10 | 0,10 6,10"
  '3'  => "0,1.2 ~1,0 2.8,0 ~5.5,0 5.5,2.4 ~5.5,4.8 2.4,4.8 | 2.4,4.8 ~6,4.8 6,7.4 ~6,10 2.9,10 ~1,10 0,8.8"
  '4'  => "5.6,0 0,7 | 0,7 7.4,7 | 5.6,0 5.6,10"
  '5'  => "0.4,0 5.6,0 | 0.4,0 0.4,4.2 | 0.4,4.2 2.6,4.2 ~6,4.2 6,7.1 ~6,10 2.8,10 ~1,10 0,9"
  '6'  => "4.8,0 ~0,0 0,7 ~0,10 3,10 ~6,10 6,7.2 ~6,4.4 3.2,4.4 ~1.4,4.4 0.1,5.6"
  '7'  => "0,0 6,0 | 6,0 2,10"
  '8'  => "3,4.7 ~0.4,4.7 0.4,2.35 ~0.4,0 3,0 ~5.6,0 5.6,2.35 ~5.6,4.7 3,4.7 | 3,4.7 ~0,4.7 0,7.35 ~0,10 3,10 ~6,10 6,7.35 ~6,4.7 3,4.7"
  '9'  => "5.9,4.4 ~4.6,5.6 2.8,5.6 ~0,5.6 0,2.8 ~0,0 3,0 ~6,0 6,3 ~6,10 1.2,10"
  '\'' => "0.6,0 0,2.8"
  ','  => "1.2,9.4 0,12.2"
  '.'  => "0,10"
  '-'  => "0,5.4 4,5.4"
  '&'  => "8.4,10 2.2,3.8 ~1.2,2.8 1.2,2 ~1.2,0 3.4,0 ~5.6,0 5.6,1.9 ~5.6,3.3 3,4.6 ~0,6 0,7.6 ~0,10 3,10 ~6.6,10 8.4,5.2"
  ' '  => ""
  else => none
}

// A trail of cloud is nearly 3 units thick, so accents are large and stand well off their letters.
table Accent | outline: Str {
  acute      | "0,-3.8 3.2,-6"
  grave      | "0,-6 3.2,-3.8"
  circumflex | "0,-3.8 2.9,-6.6 | 2.9,-6.6 5.8,-3.8"
  diaeresis  | "0,-3.8 | 4,-3.8"
  tilde      | "0,-4 ~1.4,-7.4 3.5,-5 ~5.6,-2.6 7,-6"
  ring       | "2,-7.8 ~0,-7.8 0,-5.8 ~0,-3.8 2,-3.8 ~4,-3.8 4,-5.8 ~4,-7.8 2,-7.8"
  cedilla    | "1.9,10 1.7,11.6 | 1.7,11.6 ~3.4,12 3.2,13.2 ~2.9,14.6 0,14.2"
}

// Each accented letter is a plain one and an accent.
table parts(letter: Char) -> (Char, Accent?) {
  'Á'  => ('A', :acute)
  'À'  => ('A', :grave)
  'Â'  => ('A', :circumflex)
  'Ä'  => ('A', :diaeresis)
  'Ã'  => ('A', :tilde)
  'Å'  => ('A', :ring)
  'Ç'  => ('C', :cedilla)
  'É'  => ('E', :acute)
  'È'  => ('E', :grave)
  'Ê'  => ('E', :circumflex)
  'Ë'  => ('E', :diaeresis)
  'Í'  => ('I', :acute)
  'Ì'  => ('I', :grave)
  'Î'  => ('I', :circumflex)
  'Ï'  => ('I', :diaeresis)
  'Ñ'  => ('N', :tilde)
  'Ó'  => ('O', :acute)
  'Ò'  => ('O', :grave)
  'Ô'  => ('O', :circumflex)
  'Ö'  => ('O', :diaeresis)
  'Õ'  => ('O', :tilde)
  'Ú'  => ('U', :acute)
  'Ù'  => ('U', :grave)
  'Û'  => ('U', :circumflex)
  'Ü'  => ('U', :diaeresis)
  else => (letter, none)
}

// The letter without its accent.
pub fn plain(letter: Char) -> Char { parts(letter).0 }

pub fn glyph(letter: Char) -> Glyph? {
  (plain_letter, accent) = parts(letter)
  base = drawn(try outline(plain_letter))
  mark = drawn(accent?.outline else return base)
  width = max(base.width, mark.width)
  Glyph { strokes: base.centered_in(width) + mark.centered_in(width), width }
}

fn drawn(text: Str) -> Glyph {
  strokes = text.split('|').list().filter(part => not part.is_blank()).map(stroke)
  width = strokes.flat_map(each_stroke => each_stroke.points.map(point => point.x)).max() else 0.0
  Glyph { strokes, width }
}

fn Glyph.centered_in(self, width: F64) -> List<Stroke> {
  shift = Vector { x: (width - @width) / 2.0 }
  @strokes.map(it => Stroke { points: it.points.map(point => point + shift) })
}

fn stroke(text: Str) -> Stroke {
  var points = List<Vector>(), control: Vector? = none
  for word in text.words() {
    if word.strip_prefix("~") is some(rest) {
      control = coordinates(rest)
    } else if control.take() is some(lean) {
      points.append(curve(points[points.size - 1], lean, coordinates(word)))
    } else {
      points.push(coordinates(word))
    }
  }

  Stroke { points }
}

fn coordinates(word: Str) -> Vector {
  (x, some(y)) = word.cut(',') else panic("a point in the alphabet has no comma")
  Vector { x: number(x), y: number(y) }
}

fn number(text: Str) -> F64 {
  text.to_float() else panic("a point in the alphabet is misspelled")
}

// The points of a quadratic curve, apart from its start.
fn curve(from: Vector, lean: Vector, to: Vector) -> List<Vector> {
  List.filled_by(points_per_curve, step => {
    share = F64(step + 1) / F64(points_per_curve)
    from.toward(lean, share).toward(lean.toward(to, share), share)
  })
}

fn Stroke.length(self) -> F64 {
  var total = 0.0
  for i in 1..@points.size { total += @points[i - 1].distance_to(@points[i]) }
  total
}

fn Stroke.point_at(self, distance: F64) -> Vector {
  var left = distance
  for i in 1..@points.size {
    length = @points[i - 1].distance_to(@points[i])
    if left < length { return @points[i - 1].toward(@points[i], left / length) }
    left -= length
  }

  @points[@points.size - 1]
}

// Evenly spaced points, about `gap` apart, from one end of the stroke to the other.
pub fn Stroke.sampled(self, gap: F64) -> List<Vector> {
  length = @length()
  steps = (length / gap).round().to_int_clamped(0, 10_000)
  List.filled_by(steps + 1, step => @point_at(length * F64(step) / F64(max(steps, 1))))
}
