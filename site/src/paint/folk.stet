// The cloud folk, who watch from the bank.
import browser
import math { pi }
import ./brush { Brush }
import ./palette
import ../rules/vector { Vector }
import ../rules/weather { Weather }

pub type Mood = hopeful | breathless | delighted | crestfallen

const ink = "#39386b"

// Where each one sits, and how large it is.
const seats = [(822.0, 562.0, 0.75), (884.0, 552.0, 1.05), (950.0, 560.0, 0.85)]

const lumps = [
  (-17.0, 5.0, 14.0), (17.0, 5.0, 14.0), (-7.0, -8.0, 16.0), (9.0, -5.0, 14.0), (0.0, 7.0, 14.0),
]

pub fn paint(brush: Brush, weather: Weather, mood: Mood, seconds: F64) {
  for (x, y, size) in seats {
    hop = if mood == :delighted {
      12.0 * (seconds * 4.5 + x).sin().abs()
    } else {
      2.0 * (seconds + x).sin()
    }

    brush.context.save()
    brush.context.translate(x, y - hop)
    brush.context.scale(size, size)
    body(brush, 2.5, palette.palette(weather).shade)
    body(brush, 0.0, "white")
    face(brush, mood)
    brush.context.restore()
  }
}

fn body(brush: Brush, drop: F64, color: Str) {
  brush.context.begin_path()
  for (x, y, radius) in lumps {
    brush.add_circle(Vector { x, y: y + drop }, radius + drop / 2.0)
  }

  brush.fill(color)
}

fn face(brush: Brush, mood: Mood) {
  brush.discs(pair(14.0, 5.0), 3.6, "#ffc4cb")
  if mood == :delighted {
    for eye in pair(8.0, 0.0) { arc(brush, eye, 3.0, is_smile: false) }
  } else {
    brush.discs(pair(8.0, -1.0), 2.1, ink)
  }

  match mood {
    :hopeful => arc(brush, Vector { y: 3.5 }, 3.2, is_smile: true)
    :breathless => brush.discs([Vector { y: 6.0 }], 2.8, ink)
    :crestfallen => arc(brush, Vector { y: 8.5 }, 3.2, is_smile: false)
    :delighted => {
      arc(brush, Vector { y: 4.0 }, 4.0, is_smile: true)
      brush.fill(ink)
    }
  }
}

fn pair(x: F64, y: F64) -> List<Vector> { [Vector { x: -x, y }, Vector { x, y }] }

fn arc(brush: Brush, center: Vector, radius: F64, is_smile: Bool) {
  brush.context.begin_path()
  brush.context.arc(center.x, center.y, radius, 0, pi, counterclockwise: not is_smile)
  brush.stroke(1.6, ink)
}

// How they take a result of so many stars.
pub table mood_for(stars: Size) -> Mood {
  0    => :crestfallen
  1    => :hopeful
  else => :delighted
}
