// The flight that a player has picked to loop in place of their best.
import json { Json }
import ./attempt { Attempt, fly }
import ./level { Level }
import ./sky { Spot }

// `high_score` is what the best scored when this was chosen. So a choice gives way to a higher one
// even if the window that flew it couldn't read the choice.
pub data Choice { puffs: List<Spot>, high_score: Int }
pub Choice is Json

pub fn Choice.new(chosen: Attempt, best: Attempt) -> Choice {
  Choice { puffs: chosen.puffs, high_score: best.points() }
}

pub fn looping(level: Level, best: Attempt, choice: Choice?) -> Attempt {
  chosen = choice else return best
  if best.points() > chosen.high_score { return best }
  fly(level, chosen.puffs) else best
}
