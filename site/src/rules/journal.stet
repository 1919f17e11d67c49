// Every puzzle's logbook, and how they're read back from storage.
import json { Json, RawJson }
import ./logbook { Logbook }
import ./sky { Spot }
import ./weather { Puzzle }

pub type Journal { logbooks: Map<Text, Logbook> = Map() }
pub Journal is Json

pub fn Journal.new() -> Journal { Journal {} }

pub fn Journal.logbook_at(self, key: Str) -> Logbook {
  claim if @logbooks.get(key) is some(logbook) { result == logbook }
  claim if not @logbooks.has(key) {
    result.best.is_empty() and result.recent.is_empty() and result.flights == 0
  }

  @logbooks.get(key) else Logbook()
}

pub fn Journal.keys_with_a_best(self) -> List<Text> {
  claim every key: Text { result.has(key) == not @logbook_at(key).best.is_empty() }

  var keys = List<Text>()
  for key, logbook in @logbooks {
    if not logbook.best.is_empty() { keys.push(key) }
  }

  keys
}

pub fn Journal.record(edit self, puzzle: Puzzle, puffs: [Spot]) {
  claim @logbook_at(puzzle.key()) == (old @logbook_at(puzzle.key())).recorded(puzzle.level, puffs)

  // A flight in one puzzle leaves the logbooks of all the others as they were.
  claim every key: Text {
    key == puzzle.key() or @logbooks.get(key) == (old @logbooks).get(key)
  }

  @logbooks.get_or_insert(puzzle.key(), Logbook()).record(puzzle.level, puffs)
}

// Takes in a logbook that couldn't be saved, without losing a best that has been saved since.
pub fn Journal.take_in(edit self, puzzle: Puzzle, unsaved: Logbook) {
  claim @logbook_at(puzzle.key())
    == unsaved.restored(puzzle.level, old @logbook_at(puzzle.key()).best)
  claim every key: Text {
    key == puzzle.key() or @logbooks.get(key) == (old @logbooks).get(key)
  }

  @logbooks[puzzle.key()] = unsaved.restored(puzzle.level, @logbook_at(puzzle.key()).best)
}

// This is none only if no logbooks can be made out in the text.
pub fn read(text: Str) -> Journal? {
  claim if json.try_decode<Journal>(text) is some(sound) {
    result == sound
  } else {
    result == json.try_decode<Scraps>(text).map(scraps => salvage(scraps))
  }

  if json.try_decode<Journal>(text) is some(sound) { return sound }
  salvage(try json.try_decode<Scraps>(text))
}

pub proof fn reads_back(journal: Journal) { claim read(json.encode(journal)) == journal }

// A saved journal whose logbooks haven't been looked into, so that each can be read by itself.
data Scraps { logbooks: Map<Text, RawJson> }
Scraps is Json

fn salvage(scraps: Scraps) -> Journal {
  // What's kept of one logbook depends on no other.
  claim every key, saved in scraps.logbooks {
    result.logbooks.get(key) == logbook.salvage(saved.text())
  }

  var journal = Journal()
  for key, saved in scraps.logbooks { journal.logbooks[key] = logbook.salvage(saved.text()) }
  journal
}
