// The timing of a looping animation: the drawing appears, is blown into shape, holds still to be
// read, and then drifts away.
import ./flight { encore }
import ./wind { ticks_per_second }

const fade_in_seconds = 0.5
const opening_seconds = 1.4
const reading_seconds = 2.5

pub data Frame { tick: F64, opacity: F64 = 1.0, is_held: Bool = false }

// The frame in which the greeting is read.
pub fn still(arrival: Size) -> Frame { Frame { tick: F64(arrival), is_held: true } }

pub fn frame_at(seconds: F64, arrival: Size) -> Frame {
  blowing = F64(arrival) / F64(ticks_per_second)
  drifting = F64(encore) / F64(ticks_per_second)
  var time = seconds.floor_mod(opening_seconds + blowing + reading_seconds + drifting)
  if time < opening_seconds {
    return Frame { tick: 0.0, opacity: min(time / fade_in_seconds, 1.0) }
  }

  time -= opening_seconds
  if time < blowing { return Frame { tick: F64(arrival) * ease(time / blowing) } }

  time -= blowing
  if time < reading_seconds { return still(arrival) }

  gone = (time - reading_seconds) / drifting
  Frame { tick: F64(arrival) + F64(encore) * gone * gone, opacity: 1.0 - gone }
}

fn ease(share: F64) -> F64 { share * share * (3.0 - 2.0 * share) }
