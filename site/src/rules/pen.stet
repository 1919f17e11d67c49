// Turns a movement into evenly spaced puffs, so a stroke costs the same however fast it's drawn.
import ./vector { Vector }

const spacing = 10.0

// A stroke that ends further than this from its last puff gets one more, to finish it.
const loose_end = 4.0

pub type Pen { last_puff: Vector, tip: Vector }

// The pen leaves a puff where it's put down. That one is the caller's to add.
pub fn Pen.new(start: Vector) -> Pen { Pen { last_puff: start, tip: start } }

// Returns the puffs that it leaves on the way.
pub fn Pen.move_to(edit self, goal: Vector) -> List<Vector> {
  var puffs = List<Vector>()
  while @last_puff.distance_to(goal) >= spacing {
    @last_puff = @last_puff.toward(goal, spacing / @last_puff.distance_to(goal))
    puffs.push(@last_puff)
  }

  @tip = goal
  puffs
}

// Returns the puff that finishes the stroke, if it needs one.
pub fn Pen.lift(self) -> List<Vector> {
  if @last_puff.distance_to(@tip) > loose_end { [@tip] } else { [] }
}

// The puffs that someone would leave by drawing through these points in one stroke.
pub fn trail(points: [Vector]) -> List<Vector> {
  start = points.first() else return []
  var pen = Pen(start), puffs: List<Vector> = [start]
  for point in points { puffs.append(pen.move_to(point)) }
  puffs + pen.lift()
}
