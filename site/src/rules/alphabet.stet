// The cloud folk's handwriting. A letter is 10 units tall, and its strokes are separated by "|".
// A stroke goes through its points, but only leans toward one that's marked "~", to make a curve.
// No stroke has a corner, so that every corner is the end of one and gets a dot.
import ./vector { Vector }

pub const letter_height = 10.0

const points_per_curve = 8

pub data Stroke { points: List<Vector> }
pub data Glyph { strokes: List<Stroke>, width: F64 }

table outline(letter: Char) -> Str? {
  'A'  => "0,10 3.5,0 | 3.5,0 7,10 | 1.05,7 5.95,7"
  'B'  => "0,0 0,10 | 0,0 2,0 ~5,0 5,2.4 ~5,4.8 2,4.8 | 0,4.8 2,4.8 ~6,4.8 6,7.4 ~6,10 2,10 0,10"
  'C'  => "6.5,1.2 ~5.5,0 4,0 ~0,0 0,5 ~0,10 4,10 ~5.5,10 6.5,8.8"
  'D'  => "0,0 0,10 | 0,0 2,0 ~6.5,0 6.5,5 ~6.5,10 2,10 0,10"
  'E'  => "0,0 0,10 | 0,0 5.5,0 | 0,5 4.5,5 | 0,10 5.5,10"
  'F'  => "0,0 0,10 | 0,0 5.5,0 | 0,5 4.5,5"
  'G'  => "6.5,1 ~5.5,0 4,0 ~0,0 0,5 ~0,10 3.8,10 ~7,10 7,5.6 | 7,5.6 4,5.6"
  'H'  => "0,0 0,10 | 0,5 6,5 | 6,0 6,10"
  'I'  => "0,0 4,0 | 2,0 2,10 | 0,10 4,10"
  'J'  => "5,0 5,7 ~5,10 2.5,10 ~0,10 0,7.5"
  'K'  => "0,0 0,10 | 5.5,0 0,5 | 0,5 6,10"
  'L'  => "0,0 0,10 | 0,10 5.2,10"
  'M'  => "0,10 0,0 | 0,0 4.2,7 | 4.2,7 8.4,0 | 8.4,0 8.4,10"
  'N'  => "0,10 0,0 | 0,0 6.5,10 | 6.5,10 6.5,0"
  'O'  => "3.5,0 ~0,0 0,5 ~0,10 3.5,10 ~7,10 7,5 ~7,0 3.5,0"
  'P'  => "0,0 0,10 | 0,0 2,0 ~6,0 6,2.8 ~6,5.6 2,5.6 0,5.6"
  'Q'  => "3.5,0 ~0,0 0,5 ~0,10 3.5,10 ~7,10 7,5 ~7,0 3.5,0 | 4,7 7.5,10.5"
  'R'  => "0,0 0,10 | 0,0 2,0 ~6,0 6,2.7 ~6,5.4 2,5.4 0,5.4 | 2.6,5.4 6,10"
  'S'  => "5.6,1 ~4.6,0 3,0 ~0.2,0 0.2,2.5 ~0.2,4.3 3,5 ~6,5.7 6,7.5 ~6,10 3,10 ~1,10 0,8.8"
  'T'  => "0,0 7,0 | 3.5,0 3.5,10"
  'U'  => "0,0 0,6.5 ~0,10 3.2,10 ~6.4,10 6.4,6.5 6.4,0"
  'V'  => "0,0 3.5,10 | 3.5,10 7,0"
  'W'  => "0,0 2.4,10 | 2.4,10 5,2.5 | 5,2.5 7.6,10 | 7.6,10 10,0"
  'X'  => "0,0 6.5,10 | 6.5,0 0,10"
  'Y'  => "0,0 3.3,5.2 | 6.6,0 3.3,5.2 | 3.3,5.2 3.3,10"
  'Z'  => "0,0 6,0 | 6,0 0,10 | 0,10 6,10"
  '!'  => "0,0 0,6.2 | 0,10"
  '?'  => "0,2 ~0.4,0 2.6,0 ~5.2,0 5.2,2.3 ~5.2,3.7 3.8,4.5 ~2.6,5.2 2.6,6.4 | 2.6,10"
  ' '  => ""
  else => none
}

pub fn glyph(letter: Char) -> Glyph? {
  strokes = (try outline(letter)).split('|').list().filter(part => not part.is_blank()).map(stroke)
  width = strokes.flat_map(each_stroke => each_stroke.points.map(point => point.x)).max() else 0.0
  Glyph { strokes, width }
}

fn stroke(text: Str) -> Stroke {
  var points = List<Vector>(), control: Vector? = none
  for word in text.words() {
    if word.strip_prefix("~") is some(rest) {
      control = coordinates(rest)
    } else if control.take() is some(lean) {
      points.append(curve(points[points.size - 1], lean, coordinates(word)))
    } else {
      points.push(coordinates(word))
    }
  }

  Stroke { points }
}

fn coordinates(word: Str) -> Vector {
  (x, some(y)) = word.cut(',') else panic("a point in the alphabet has no comma")
  Vector { x: number(x), y: number(y) }
}

fn number(text: Str) -> F64 {
  text.to_float() else panic("a point in the alphabet is misspelled")
}

// The points of a quadratic curve, apart from its start.
fn curve(from: Vector, lean: Vector, to: Vector) -> List<Vector> {
  List.filled_by(points_per_curve, step => {
    share = F64(step + 1) / F64(points_per_curve)
    from.toward(lean, share).toward(lean.toward(to, share), share)
  })
}

fn Stroke.length(self) -> F64 {
  var total = 0.0
  for i in 1..@points.size { total += @points[i - 1].distance_to(@points[i]) }
  total
}

fn Stroke.point_at(self, distance: F64) -> Vector {
  var left = distance
  for i in 1..@points.size {
    length = @points[i - 1].distance_to(@points[i])
    if left < length { return @points[i - 1].toward(@points[i], left / length) }
    left -= length
  }

  @points[@points.size - 1]
}

// Evenly spaced points, about `gap` apart, from one end of the stroke to the other.
pub fn Stroke.sampled(self, gap: F64) -> List<Vector> {
  length = @length()
  steps = (length / gap).round().to_int_clamped(0, 10_000)
  List.filled_by(steps + 1, step => @point_at(length * F64(step) / F64(max(steps, 1))))
}
