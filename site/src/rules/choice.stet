// The flight that a player has picked to loop in place of their best.
import json { Json }
import ./attempt { Attempt, can_fly, fly }
import ./level { Level }
import ./logbook { Logbook }
import ./sky { Spot }

// `high_score` is what the best scored when this was chosen. So a choice gives way to a higher one
// even if the window that flew it couldn't read the choice.
pub data Choice { puffs: List<Spot>, high_score: Int }
pub Choice is Json

pub fn Choice.new(chosen: Attempt, best: Attempt) -> Choice {
  Choice { puffs: chosen.puffs, high_score: best.points() }
}

pub fn looping(level: Level, best: Attempt, choice: Choice?) -> Attempt {
  claim if choice is some(chosen)
      and best.points() <= chosen.high_score
      and can_fly(level, chosen.puffs) {
    identical(some(result), fly(level, chosen.puffs))
  } else {
    identical(result, best)
  }

  // Someone who has never chosen sees their best.
  claim if choice is none { identical(result, best) }

  chosen = choice else return best
  if best.points() > chosen.high_score { return best }
  fly(level, chosen.puffs) else best
}

// Nobody who picks a flight is shown another, however it compares with their best.
pub proof fn what_is_chosen_loops(level: Level, best: Attempt, puffs: [Spot]) {
  claim if fly(level, puffs) is some(chosen) {
    looping(level, best, Choice(chosen, best)).puffs == puffs
  }
}

// A flight that beats the best takes over the loop. Any other leaves the choice looping, and the
// best as it was, so the same goes for the flight after that.
pub proof fn lasts_until_a_high_score(
  level: Level,
  logbook: Logbook,
  chosen: Attempt,
  next: [Spot],
) {
  require can_fly(level, chosen.puffs)
  claim if fly(level, logbook.best) is some(best) and fly(level, next) is some(flown) {
    fly(level, logbook.recorded(level, next).best) is some(later)
      and if flown.points() > best.points() {
        looping(level, later, Choice(chosen, best)).puffs == next
      } else {
        looping(level, later, Choice(chosen, best)).puffs == chosen.puffs
          and later.puffs == best.puffs
      }
  }
}
