// Each best has a copy in a record of its own, which outlasts a crash or damage to the journal's
// text. Other modules may call only these three functions, and only a flight may call `keep`. No
// claim would see a task that was written here, so don't add one.
import json { Json }
import storage
import ../rules/sky { Spot }

data Spare { best: List<Spot> }
Spare is Json

// Nothing is lost if only the copy can't be saved, so the player isn't told of that.
live spares = storage.records<Spare>("written-in-wind.bests", shows_notice: false)

pub fn puzzle_keys() -> List<Text> { @spares.all.keys() }

pub fn best_of(puzzle_key: Str) -> List<Spot> { @spares.all.get(puzzle_key)?.best else [] }

pub fn keep(puzzle_key: Str, best: [Spot]) {
  // A copy that hasn't been read might be the better one.
  if not @spares.is_loading and not @spares.is_unavailable {
    @spares.set(puzzle_key, Spare { best })
  }
}
