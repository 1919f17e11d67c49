// Every puzzle's logbook, kept in the browser.
import json { Json }
import storage
import ../rules/logbook { Logbook }
import ../rules/sky { Spot }
import ../rules/weather { Puzzle }

data Journal { logbooks: Map<Text, Logbook> = Map() }
Journal is Json

live saved = storage.slot("written-in-wind", Journal {})

pub fn logbook_of(puzzle: Puzzle) -> Logbook {
  @saved.value.logbooks.get(puzzle.key()) else Logbook()
}

pub fn record(puzzle: Puzzle, puffs: [Spot]) {
  @saved.change(
    it => it.logbooks.get_or_insert(puzzle.key(), Logbook()).record(puzzle.level, puffs)
  )
}
