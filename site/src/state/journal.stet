// Keeps the journal in the browser.
import json { Json }
import storage
import ../rules/journal { Journal }
import ../rules/logbook { Logbook }
import ../rules/sky { Spot }
import ../rules/weather { Puzzle }

const slot = "written-in-wind"

data Spare { best: List<Spot> }
Spare is Json

live saved = storage.slot(slot, Journal(), from_text: journal.read)

// Each best has a copy in a record of its own, which outlasts a crash or damage to the journal's
// text. Nothing is lost if only the copy can't be saved, so the player isn't told of that.
live spares = storage.records<Spare>("written-in-wind.bests", shows_notice: false)

// The puzzles that have been flown since the last save that worked.
var unsaved = Map<Text, Puzzle>()

pub fn logbook_of(puzzle: Puzzle) -> Logbook {
  spare = @spares.all.get(puzzle.key())?.best else []
  @saved.value.logbook_of(puzzle).restored(puzzle.level, spare)
}

pub fn record(puzzle: Puzzle, puffs: [Spot]) {
  if @saved.has_failed { catch_up() }
  @saved.change(it => it.record(puzzle, puffs))
  if @saved.has_failed { @unsaved[puzzle.key()] = puzzle } else { @unsaved.clear() }

  // A copy that hasn't been read might be the better one.
  if not @spares.is_loading and not @spares.is_unavailable {
    @spares.set(puzzle.key(), Spare { best: logbook_of(puzzle).best })
  }
}

// A slot that has failed takes in no other window's save, and once there is one, `change` fails for
// good so as not to erase it. So the two are joined here.
fn catch_up() {
  var newest = journal.read(Storage.get(:local, slot) else "") else copy @saved.value
  for _, puzzle in @unsaved { newest.take_in(puzzle, @saved.value.logbook_of(puzzle)) }
  @saved.set(newest)
}
