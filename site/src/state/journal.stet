// Keeps the journal in the browser.
import storage
import ../rules/journal { Journal }
import ../rules/logbook { Logbook }
import ../rules/sky { Spot }
import ../rules/weather { Puzzle }

live saved = storage.slot("written-in-wind", Journal(), from_text: journal.read)

pub fn logbook_of(puzzle: Puzzle) -> Logbook { @saved.value.logbook_of(puzzle) }

pub fn record(puzzle: Puzzle, puffs: [Spot]) { @saved.change(it => it.record(puzzle, puffs)) }
