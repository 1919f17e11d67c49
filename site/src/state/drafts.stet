// Keeps each puzzle's drawing in the browser, as it was last left on the easel.
import json { Json }
import storage
import ./windows
import ../rules/sky { Spot }

data SavedDraft { puffs: List<Spot> }
SavedDraft is Json

// Records outlast a crash, and take none of the little room that the journal has.
live saved = storage.records<SavedDraft>("written-in-wind.drafts")

// Nothing reads this. Declaring it starts the task that tells other windows of each save.
live herald = windows.herald(@saved.is_saved)

pub live are_refused = @saved.is_unavailable
pub live have_loaded = not @saved.is_loading and not @are_refused

pub fn puzzle_keys() -> List<Text> { @saved.all.keys() }

pub fn puffs_of(puzzle_key: Str) -> List<Spot> { @saved.all.get(puzzle_key)?.puffs else [] }

pub fn keep(puzzle_key: Str, puffs: [Spot]) {
  if puffs.is_empty() {
    @saved.remove(puzzle_key)
  } else {
    @saved.set(puzzle_key, SavedDraft { puffs })
  }
}
