// The wind, and where it takes things. It has no clock, no chance and no memory, and it uses only
// arithmetic that every browser rounds in the same way. So it's the same on every attempt.
import ./vector { Vector }

pub const ticks_per_second = 30

const tick_seconds = 1.0 / F64(ticks_per_second)

// Speeds are in pixels a second. A stream runs to the right and a thermal rises, unless the speed
// is negative. An eddy's spin is in radians a second at its center, and positive is clockwise.
pub type Current =
  | breeze(east: F64, south: F64)
  | stream(y: F64, radius: F64, speed: F64)
  | thermal(x: F64, radius: F64, speed: F64)
  | eddy(x: F64, y: F64, radius: F64, spin: F64)

pub data Wind { currents: List<Current> }

// A current is at full strength in its middle, and dies away smoothly at its radius.
fn strength(distance: F64, radius: F64) -> F64 {
  room = 1.0 - (distance * distance) / (radius * radius)
  if room > 0.0 { room * room } else { 0.0 }
}

fn Current.velocity(self, at: Vector) -> Vector {
  match self {
    :breeze(east, south) => Vector { x: east, y: south }
    :stream(y, radius, speed) => Vector { x: speed * strength(at.y - y, radius) }
    :thermal(x, radius, speed) => Vector { y: -speed * strength(at.x - x, radius) }
    :eddy(x, y, radius, spin) => {
      arm = at - Vector { x, y }
      Vector { x: -arm.y, y: arm.x } * (spin * strength(arm.length(), radius))
    }
  }
}

pub fn Wind.velocity(self, at: Vector) -> Vector {
  var total = Vector {}
  for current in @currents { total = total + current.velocity(at) }
  total
}

// The velocity is taken halfway along the step, or things would spiral out of the eddies.
fn Wind.drift(self, from: Vector, seconds: F64) -> Vector {
  halfway = from + @velocity(from) * (seconds / 2.0)
  from + @velocity(halfway) * seconds
}

// What's shown comes from `track`, and what's scored from `carry`. Both have to agree with this.
spec fn Wind.after(self, start: Vector, ticks: Int) -> Vector {
  if ticks <= 0 { start } else { @drift(@after(start, ticks - 1), tick_seconds) }
}

// Where something that's let go at `start` is after each tick, beginning with tick 0.
pub fn Wind.track(self, start: Vector, ticks: Size) -> List<Vector> {
  claim result.size == ticks + 1
  claim every tick, at in result { identical(at, @after(start, tick)) }

  var track: List<Vector> = [start]
  for tick in 0..ticks { track.push(@drift(track[tick], tick_seconds)) }
  track
}

// Where something that's let go at `start` is after `ticks`.
pub fn Wind.carry(self, start: Vector, ticks: Size) -> Vector {
  claim identical(result, @after(start, ticks))

  var at = start
  for tick in 0..ticks {
    invariant identical(at, @after(start, tick))

    at = @drift(at, tick_seconds)
  }

  at
}

// Where something has to start, to be at `goal` after `ticks`.
pub fn Wind.trace_back(self, goal: Vector, ticks: Size) -> Vector {
  var at = goal
  for _ in 0..ticks { at = @drift(at, -tick_seconds) }
  at
}
