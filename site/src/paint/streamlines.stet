// Chooses evenly spaced lines that follow the wind, to show its currents with.
import ../rules/sky { Spot }
import ../rules/vector { Vector }
import ../rules/wind { Wind }

// A line has a point for every so many ticks, so its points are further apart in a faster wind.
pub const ticks_per_point = 4

// Each square of this size has room for one line.
const cell_size = 24

const most_points = 220
const least_points = 14

// Air that moves less than this between points is as good as still.
const least_step = 0.6

type Cells = Set<(Int, Int)>

pub fn streamlines(wind: Wind) -> List<List<Vector>> {
  var lines = List<List<Vector>>(), taken = Cells()
  for seed in seeds() {
    ahead = follow(seed, taken, at => wind.carry(at, ticks_per_point))
    if ahead.is_empty() { continue }

    behind = follow(seed, taken, at => wind.trace_back(at, ticks_per_point))
    line = if has_closed(ahead) { ahead } else { behind[1..].reversed() + ahead }
    if line.size < least_points { continue }

    for point in line { taken.add(cell(point)) }
    lines.push(line)
  }

  lines
}

// Lines that start in the middle of the sky get to be the long ones.
fn seeds() -> List<Vector> {
  var found = List<Vector>()
  for x in 20..sky.width by 60 {
    for y in 10..sky.height by 48 { found.push(Vector { x: F64(x), y: F64(y) }) }
  }

  middle = Vector { x: F64(sky.width), y: F64(sky.height) } / 2.0
  found.sorted_by(seed => seed.distance_to(middle).to_int_clamped())
}

// Goes on until it leaves the sky, meets another line, stalls or comes round to its start.
fn follow(seed: Vector, taken: Cells, step: fn(Vector) -> Vector) -> List<Vector> {
  var line = List<Vector>(), at = seed
  while line.size < most_points and not taken.has(cell(at)) {
    line.push(at)
    next = step(at)
    if Spot.near(at) is none or next.distance_to(at) < least_step or has_closed(line) { break }
    at = next
  }

  line
}

fn has_closed(line: [Vector]) -> Bool {
  line.size > least_points
    and line[0].distance_to(line[line.size - 1]) < line[0].distance_to(line[1])
}

fn cell(point: Vector) -> (Int, Int) {
  (point.x.to_int_clamped().floor_div(cell_size), point.y.to_int_clamped().floor_div(cell_size))
}
