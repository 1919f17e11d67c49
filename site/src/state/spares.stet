// Each best has a copy in a record of its own, which outlasts a crash or damage to the journal's
// text. Other modules may use only what package.stet lists, and only a flight may call `keep`. No
// claim would see a task that was written here, so don't add one.
import json { Json }
import storage
import ./windows
import ../rules/attempt { fly }
import ../rules/sky { Spot }
import ../rules/spare
import ../rules/weather { Puzzle }

// `since` is when it was kept, in milliseconds, which settles a tie.
data Spare { best: List<Spot>, since: Int = 0 }
Spare is Json

// The usual notice would say that the flight wasn't saved, so state/journal has its own.
live spares = storage.records<Spare>("written-in-wind.bests", shows_notice: false)

// Nothing reads this. Declaring it starts the task that tells other windows of each save.
live herald = windows.herald(@spares.is_saved)

pub live are_saved = @spares.is_saved
pub live have_failed = @spares.has_failed

// A puzzle's key comes once for each of its spares.
pub fn puzzle_keys() -> List<Text> {
  @spares.all.keys().map(key => Text(spare.puzzle_key_in(key)))
}

// The oldest comes first.
pub fn bests_of(puzzle_key: Str) -> List<List<Spot>> {
  keys = @spares.all.keys().filter(key => spare.puzzle_key_in(key) == puzzle_key)
  keys.sorted_by(key => @spares.all[key].since).map(key => @spares.all[key].best)
}

pub fn keep(puzzle: Puzzle, best: [Spot]) {
  flown = fly(puzzle.level, best) else return
  key = spare.key_of(puzzle.key(), best)

  // These changes are stored all or none.
  @spares.set(key, Spare { best, since: @spares.all.get(key)?.since else Clock.now().ms() })
  for puffs in spare.needless(puzzle.level, flown, bests_of(puzzle.key())) {
    @spares.remove(spare.key_of(puzzle.key(), puffs))
  }
}
