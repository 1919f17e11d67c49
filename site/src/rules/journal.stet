// Every puzzle's logbook, and how they're read back from storage.
import json { Json, RawJson }
import ./logbook { Logbook }
import ./sky { Spot }
import ./weather { Puzzle }

pub type Journal { logbooks: Map<Text, Logbook> = Map() }
pub Journal is Json

pub fn Journal.new() -> Journal { Journal {} }

pub fn Journal.logbook_of(self, puzzle: Puzzle) -> Logbook {
  @logbooks.get(puzzle.key()) else Logbook()
}

pub fn Journal.record(edit self, puzzle: Puzzle, puffs: [Spot]) {
  @logbooks.get_or_insert(puzzle.key(), Logbook()).record(puzzle.level, puffs)
}

// This is none only if no logbooks can be made out in the text.
pub fn read(text: Str) -> Journal? {
  if json.try_decode<Journal>(text) is some(sound) { return sound }
  salvage(try json.try_decode<Scraps>(text))
}

// A saved journal whose logbooks haven't been looked into, so that each can be read by itself.
data Scraps { logbooks: Map<Text, RawJson> }
Scraps is Json

fn salvage(scraps: Scraps) -> Journal {
  var journal = Journal()
  for key, saved in scraps.logbooks { journal.logbooks[key] = logbook.salvage(saved.text()) }
  journal
}
