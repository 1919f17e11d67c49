// The wind made visible: faint lines with arrows, and wisps that slide along at the wind's speed.
import ./brush { Brush }
import ./scenery { scatter }
import ./streamlines { ticks_per_point }
import ../rules/vector { Vector, point_along }
import ../rules/wind { ticks_per_second }

// These two are counted in a line's points.
const wisp_gap = 26
const wisp_length = 5

const arrow_gap = 170.0

pub fn paint_lines(brush: Brush, lines: [List<Vector>]) {
  var heads = List<List<Vector>>()
  for i, line in lines { heads.append(arrows(line, scatter(i + 1) * arrow_gap)) }
  brush.lines(lines, 1.0, "rgb(255 255 255 / 0.17)")
  brush.lines(heads, 1.4, "rgb(255 255 255 / 0.5)")
}

pub fn paint_wisps(brush: Brush, lines: [List<Vector>], seconds: F64) {
  traveled = seconds * F64(ticks_per_second) / F64(ticks_per_point)
  for i, line in lines {
    moving = wisps(line, traveled + scatter(i + 40) * F64(wisp_gap))
    brush.lines(moving, 1.8, "rgb(255 255 255 / 0.32)")
  }
}

fn arrows(line: [Vector], head_start: F64) -> List<List<Vector>> {
  var found = List<List<Vector>>(), since_last = head_start
  for i in 1..line.size {
    step = line[i] - line[i - 1]
    since_last += step.length()
    if since_last < arrow_gap { continue }

    since_last = 0.0
    back = step * (-6.0 / step.length())
    side = Vector { x: -back.y, y: back.x } * 0.6
    found.push([line[i] + back + side, line[i], line[i] + back - side])
  }

  found
}

fn wisps(line: [Vector], traveled: F64) -> List<List<Vector>> {
  var found = List<List<Vector>>()
  var tail = traveled.floor_mod(F64(wisp_gap)) - F64(wisp_length)
  while tail < F64(line.size - 1) {
    found.push(List.filled_by(wisp_length + 1, i => point_along(line, tail + F64(i))))
    tail += F64(wisp_gap)
  }

  found
}
