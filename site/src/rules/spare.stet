// Keeping a spare copy of a best, in a window that may not know what other windows have kept. A
// spare's key spells out its drawing, so a window knows what it replaces without reading it.
import ./attempt { Attempt, fly }
import ./level { Level }
import ./postcard
import ./sky { Spot }

pub fn key_of(puzzle_key: Str, best: [Spot]) -> Text { "{puzzle_key}@{postcard.encode(best)}" }

// Earlier releases kept a spare under its puzzle's key alone. Those are read, and never changed.
pub fn puzzle_key_in(key: Str) -> Str { key.cut('@').0 }

// Saving a spare can't write over another drawing.
pub proof fn a_key_names_one_drawing(puzzle_key: Str, one: [Spot], other: [Spot]) {
  claim one == other or key_of(puzzle_key, one) != key_of(puzzle_key, other)

  postcard.reads_back(one)
  postcard.reads_back(other)
}

// The known spares that can go once this best has its own.
pub fn needless(level: Level, best: Attempt, known: [List<Spot>]) -> List<List<Spot>> {
  claim every puffs in known {
    result.has(puffs) == (puffs != best.puffs and not scores_more(level, puffs, best))
  }

  // Whatever a window takes for its best, it gives up neither that nor a higher score.
  claim every puffs in result {
    puffs != best.puffs and if fly(level, puffs) is some(lost) { lost.points() <= best.points() }
  }

  known.filter(puffs => {
    puffs != best.puffs and not (fly(level, puffs) is some(other) and other.beats(best))
  })
}

spec fn scores_more(level: Level, puffs: [Spot], best: Attempt) -> Bool {
  fly(level, puffs) is some(other) and other.points() > best.points()
}
