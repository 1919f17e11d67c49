// What's painted to help the player, and is left out of the finished animation.
import browser
import math { tau }
import ./brush { Brush }
import ./palette { coral, gold }
import ../rules/draft
import ../rules/level { Trace }
import ../rules/score
import ../rules/sky { Spot }
import ../rules/vector { Vector }

const outline = "rgb(20 24 70 / 0.45)"
const hint_band = "rgb(255 255 255 / 0.22)"
const hint_dash = "rgb(255 255 255 / 0.85)"
const casing = "#141846"
const extra_ring = "#ff8cf0"
const pen_ring = "#4de8ff"
const missed_cross = "#ff4040"
const missed_halo = "rgb(255 64 64 / 0.3)"

const most_halos = 12

pub fn dots(brush: Brush, centers: [Vector]) {
  brush.discs(centers, 5.5, outline)
  brush.discs(centers, 4.0, gold)
}

// Halos pick out the last few among two hundred dots. More of them would hide the drawing.
pub fn missed(brush: Brush, centers: [Vector]) {
  if centers.size <= most_halos {
    brush.discs(centers, score.reach, missed_halo)
    brush.stroke(1.5, missed_cross)
  }

  brush.lines(centers.flat_map(cross), 6.0, "white")
  brush.stroke(3.5, missed_cross)
}

fn cross(center: Vector) -> List<List<Vector>> {
  var arms = List<List<Vector>>()
  for arm in [Vector { x: 5.0, y: 5.0 }, Vector { x: 5.0, y: -5.0 }] {
    arms.push([center - arm, center + arm])
  }

  arms
}

// The keys have no cursor, so this stands in for one. Its dark edge shows against a cloud.
pub fn pen(brush: Brush, at: Vector) {
  brush.circles([at], 12.0)
  brush.stroke(10.0, casing)
  brush.stroke(4.0, pen_ring)
}

pub fn eraser(brush: Brush, at: Vector) {
  brush.discs([at], draft.eraser_radius, "rgb(20 24 70 / 0.2)")
  brush.stroke(1.5, "white")
}

// A dot that's covered turns into a sparkle, and one that's missed into an empty ring.
pub fn judged_dots(brush: Brush, centers: [Vector], landings: [Vector]) {
  covered = centers.filter(dot => score.is_covered(dot, landings))
  brush.lines(covered.map(sparkle), 1.0, "#e8a317")
  brush.fill("#ffc233")
  brush.circles(score.missed_dots(centers, landings), 4.5)
  brush.stroke(4.0, outline)
  brush.stroke(1.8, gold)
}

fn sparkle(center: Vector) -> List<Vector> {
  List.filled_by(9, corner => {
    angle = F64(corner) * tau / 8.0
    center + Vector { x: angle.cos(), y: angle.sin() } * (if corner % 2 == 0 { 5.0 } else { 1.5 })
  })
}

pub fn strays(brush: Brush, centers: [Vector]) { brush.discs(centers, 3.2, coral) }

pub fn hints(brush: Brush, traces: [Trace]) {
  strokes = traces.flat_map(trace => trace.strokes)
  brush.lines(strokes, 16.0, hint_band)
  brush.context.set_line_dash([5, 7])
  brush.stroke(2.0, hint_dash)
  brush.context.set_line_dash(List<F64>())

  // The dot of a "!" or a "?" is a stroke of one point, which makes no line.
  taps = strokes.filter(stroke => stroke.size == 1).map(stroke => stroke[0])
  brush.discs(taps, 8.0, hint_band)
  brush.discs(taps, 2.0, hint_dash)
}

// A hint's extra puff lies on one of its strokes, so it needs a mark that shows over a cloud.
pub fn extras(brush: Brush, puffs: [Spot]) {
  brush.circles(puffs.map(puff => puff.point()), 7.0)
  brush.stroke(5.5, casing)
  brush.stroke(2.5, extra_ring)
}
