// Where in the sky a dot may go: somewhere that it can be seen, and that the wind can reach.
// Greetings are placed by these numbers, so they can't change, even if the scenery does.
import ./sky
import ./vector { Vector }
import ./wind { Wind }

// A dot stays this far from whatever could hide it, which is more than a puff's radius.
const clearance = 18.0

// A stroke starts at least this far inside the sky.
const inset = 4

// The sky's outline is blown forward at points that are this far apart.
const outline_gap = 4

// Each of these stands on the foot of the sky.
data Obstacle { left: F64, right: F64, top: F64 }

const cloud_bank = Obstacle { left: 0.0, right: 1000.0, top: 539.0 }
const balloon_on_arrival = Obstacle { left: 458.0, right: 542.0, top: 395.0 }
const cloud_folk = Obstacle { left: 795.0, right: 980.0, top: 514.0 }

fn Obstacle.is_clear_of(self, dot: Vector) -> Bool {
  dot.y <= @top - clearance or dot.x <= @left - clearance or dot.x >= @right + clearance
}

pub fn is_in_view(dot: Vector) -> Bool {
  claim if result { 18.0 <= dot.x <= 982.0 and 18.0 <= dot.y <= 521.0 }
  claim if 440.0 < dot.x < 560.0 and dot.y > 377.0 { not result }
  claim if 18.0 <= dot.x <= 982.0 and 18.0 <= dot.y <= 377.0 { result }

  clearance <= dot.x <= F64(sky.width) - clearance
    and clearance <= dot.y
    and cloud_bank.is_clear_of(dot)
    and balloon_on_arrival.is_clear_of(dot)
    and cloud_folk.is_clear_of(dot)
}

// Air that starts in the sky stays inside the sky's outline, however the wind bends that. So one
// look at the bent outline takes the place of tracing a dot back. For each row of pixels, this has
// the places where the outline crosses it.
pub type Airspace { crossings: List<List<F64>> }

pub fn Airspace.new(wind: Wind, ticks: Size) -> Airspace {
  bent = outline().map(point => wind.carry(point, ticks))
  var crossings = List.filled(sky.height + 1, List<F64>())
  for i, from in bent {
    to = bent[(i + 1) % bent.size]
    for row in first_row_from(min(from.y, to.y))..first_row_from(max(from.y, to.y)) {
      crossings[row].push(from.toward(to, (F64(row) - from.y) / (to.y - from.y)).x)
    }
  }

  Airspace { crossings }
}

fn first_row_from(y: F64) -> Int { y.ceil().to_int_clamped(0, sky.height + 1) }

// This goes clockwise from the top left corner.
fn outline() -> List<Vector> {
  (right, bottom) = (sky.width - inset, sky.height - inset)
  var points = List<(Int, Int)>()
  for x in inset..right by outline_gap { points.push((x, inset)) }
  for y in inset..bottom by outline_gap { points.push((right, y)) }
  half = points.map(((x, y)) => Vector { x: F64(x), y: F64(y) })
  half + half.map(point => Vector { x: F64(sky.width), y: F64(sky.height) } - point)
}

pub fn Airspace.is_open(self, dot: Vector) -> Bool {
  is_in_view(dot) and @crossings[first_row_from(dot.y - 0.5)].count(x => x < dot.x) % 2 == 1
}
