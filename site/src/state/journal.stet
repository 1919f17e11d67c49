// Keeps the journal in the browser.
import storage
import widgets/toasts
import ./spares
import ../rules/journal { Journal }
import ../rules/logbook { Logbook }
import ../rules/sky { Spot }
import ../rules/weather { Puzzle }

const slot = "written-in-wind"

// A spare is usually saved in a few milliseconds.
const longest_wait_for_spare = 2s

live saved = storage.slot(slot, Journal(), from_text: journal.read)

// The puzzles that have been flown since the last save that worked.
var unsaved = Map<Text, Puzzle>()

// Its best is the best of the journal's and the spares, which is the one that the player is shown.
pub fn logbook_with_spares(puzzle: Puzzle) -> Logbook {
  logbook_without_spares(puzzle.key()).with_spares(puzzle.level, spares.bests_of(puzzle.key()))
}

// This is for a greeting that hasn't been traced, since its spares can't be scored until it has.
pub fn logbook_without_spares(puzzle_key: Str) -> Logbook { @saved.value.logbook_at(puzzle_key) }

pub fn keys_with_a_best() -> List<Text> { @saved.value.keys_with_a_best() }

pub fn record(puzzle: Puzzle, puffs: [Spot]) {
  if @saved.has_failed { catch_up() }
  @saved.change(it => it.record(puzzle, puffs))
  if @saved.has_failed { @unsaved[puzzle.key()] = puzzle } else { @unsaved.clear() }
  spares.keep(puzzle, logbook_with_spares(puzzle).best)
  warn_if_no_spare()
}

action warn_if_no_spare() {
  overlap if running

  // An earlier failure says nothing of this save.
  had_failed = spares.have_failed
  await race(
    () => await until spares.are_saved or (spares.have_failed and not had_failed),
    () => await sleep(longest_wait_for_spare),
  )

  if spares.have_failed {
    toasts.show("This browser couldn’t keep a spare copy of your best.", kind: :warning)
  } else if not spares.are_saved {
    toasts.show(
      "This browser is slow, and hasn’t kept a spare copy of your best yet.",
      kind: :warning,
    )
  }
}

// A slot that has failed takes in no other window's save, and once there is one, `change` fails for
// good so as not to erase it. So the two are joined here.
fn catch_up() {
  var newest = journal.read(Storage.get(:local, slot) else "") else copy @saved.value
  for key, puzzle in @unsaved { newest.take_in(puzzle, logbook_without_spares(key)) }
  @saved.set(newest)
}
