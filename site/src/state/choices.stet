// Keeps each puzzle's choice in a record of its own, so that choosing writes nothing that holds a
// best, or belongs to another puzzle.
import storage
import ./windows
import ../rules/choice { Choice }

live saved = storage.records<Choice>("written-in-wind.choices")

// Nothing reads this. Declaring it starts the task that tells other windows of each save.
live herald = windows.herald(@saved.is_saved)

pub fn choice_of(puzzle_key: Str) -> Choice? { @saved.all.get(puzzle_key) }

pub fn keep(puzzle_key: Str, choice: Choice) { @saved.set(puzzle_key, choice) }

pub fn forget(puzzle_key: Str) {
  if @saved.all.has(puzzle_key) { @saved.remove(puzzle_key) }
}
