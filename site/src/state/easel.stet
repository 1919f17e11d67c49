// The easel holds the open puzzle's sheet, and this file decides when its drawing is saved or
// replaced. It's saved after each change that the player makes. It takes in the kept drawing when
// that first loads, and is replaced whenever another window keeps a newer one.
import widgets/toasts
import ./drafts
import ./game
import ../rules/attempt { Attempt }
import ../rules/sheet { Sheet, Tool }
import ../rules/sky { Spot }
import ../rules/vector { Vector }
import ../rules/weather { Puzzle, Weather }

var puzzle_key = Weather.dawn.puzzle().key()
var sheet = Sheet(Weather.dawn.vapor)

// The other puzzles' sheets, so that a look at another costs neither a drawing nor its Undo.
var shelf = Map<Text, Sheet>()

var was_save_skipped = false

pub live draft = @sheet.draft
pub live crossed_flight = @sheet.crossed_flight
pub live is_stroking = @sheet.is_stroking()
pub live can_undo = @sheet.can_undo()

live kept = drafts.puffs_of(@puzzle_key)

// What the sheet has yet to take in. A stroke that's under way hears nothing until it's finished.
type News = nothing | first_load | newer_drawing

live news: News = if @is_stroking or not drafts.have_loaded {
  :nothing
} else {
  match @sheet.last_kept {
    none => :first_load
    some(last_kept) => if last_kept == @kept { :nothing } else { :newer_drawing }
  }
}

// This waits out a flight, or Try again would clear a kept drawing that the player hasn't seen.
task follow_kept_drawing {
  loop {
    await until game.is_drawing and @news != :nothing
    match @news {
      :nothing => {}
      :first_load => load()
      :newer_drawing => show_newer_drawing()
    }
  }
}

fn load() {
  was_untouched = @sheet.is_untouched()
  @sheet.load(@kept)
  if not was_untouched { save() }
}

fn show_newer_drawing() {
  @sheet.drop_crosses()
  @sheet.replace_with(@kept)
}

// Nothing is saved over a drawing that the sheet hasn't seen: one that has yet to load, or a newer
// one that may have been in a read which the browser refused.
fn save() {
  @was_save_skipped = not drafts.have_loaded or @sheet.last_kept is none
  if @was_save_skipped { return }

  drafts.keep(@puzzle_key, @sheet.draft.puffs)
  @sheet.note_saved()
}

task warn_of_refusal {
  await until drafts.are_refused and @was_save_skipped
  toasts.show("Your drawing couldn’t be saved on this device.", kind: :warning)
}

pub fn begin_stroke(tool: Tool, at: Vector) {
  finish_stroke()
  @sheet.begin_stroke(tool, at)
}

pub fn extend_stroke(to: Vector) { @sheet.extend_stroke(to) }

pub fn abandon_stroke() { @sheet.abandon_stroke() }

// Whatever else changes the drawing calls this first, since a key can be pressed in mid-stroke.
pub fn finish_stroke() {
  if @sheet.finish_stroke() { save() }
}

pub fn undo_stroke() {
  finish_stroke()
  if @sheet.undo_step() { save() }
}

pub fn clear() { redraw([]) }

// Try again clears the drawing that was flown, but never a newer one.
pub fn try_again() {
  if @news == :newer_drawing { show_newer_drawing() } else { start_from([]) }
}

// Improve starts from the drawing that loops, and Try again from none. The crosses belong to the
// drawing that was flown, so they go if this is any other.
pub fn start_from(puffs: [Spot]) {
  if @crossed_flight?.puffs != puffs { @sheet.drop_crosses() }
  redraw(puffs)
}

fn redraw(puffs: [Spot]) {
  finish_stroke()

  // A newer drawing is taken in first, so that Undo brings it back.
  if @news == :newer_drawing { @sheet.replace_with(@kept) }
  @sheet.redraw(puffs)
  save()
}

pub fn cross_misses_of(flight: Attempt) { @sheet.cross_misses_of(flight) }

// Shelves the sheet that's on the easel, and takes down this puzzle's.
pub fn turn_to(puzzle: Puzzle) {
  finish_stroke()
  @shelf[@puzzle_key] = @sheet
  @puzzle_key = puzzle.key()
  @sheet = @shelf.swap_remove(@puzzle_key) else Sheet(puzzle.level.forecast.vapor)
}
