// The drawing that's in progress.
import widgets/toasts
import ./drafts
import ../rules/sheet { Sheet, Tool }
import ../rules/sky { Spot }
import ../rules/vector { Vector }
import ../rules/weather { Puzzle, Weather }

var puzzle_key = Weather.dawn.puzzle().key()
var sheet = Sheet(Weather.dawn.vapor)

// The other puzzles' sheets, so that a look at another costs neither a drawing nor its Undo.
var shelf = Map<Text, Sheet>()

var was_save_skipped = false

pub live draft = @sheet.draft
pub live is_stroking = @sheet.is_stroking()
pub live can_undo = @sheet.can_undo()

live kept = drafts.puffs_of(@puzzle_key)

pub live can_resume = drafts.have_loaded and not @is_stroking and @sheet.last_kept != @kept

// Another window has kept a newer drawing than this sheet's.
pub live is_outdated = @can_resume and @sheet.last_kept is not none

// The sheet takes the drawing that was last kept, on an earlier visit or by another window.
pub fn resume() {
  if @is_outdated {
    @sheet.replace_with(@kept)
  } else if @can_resume {
    was_untouched = @sheet.is_untouched()
    @sheet.load(@kept)
    if not was_untouched { save() }
  }
}

// Nothing is saved over a drawing that the sheet hasn't seen: one that has yet to load, or a newer
// one that may have been in a read which the browser refused.
fn save() {
  @was_save_skipped = not drafts.have_loaded or @sheet.last_kept is none
  if @was_save_skipped { return }

  drafts.keep(@puzzle_key, @sheet.draft.puffs)
  @sheet.note_saved()
}

task warn_of_refusal {
  await until drafts.are_refused and @was_save_skipped
  toasts.show("Your drawing couldn’t be saved on this device.", kind: :warning)
}

pub fn begin_stroke(tool: Tool, at: Vector) {
  finish_stroke()
  @sheet.begin_stroke(tool, at)
}

pub fn extend_stroke(to: Vector) { @sheet.extend_stroke(to) }

pub fn abandon_stroke() { @sheet.abandon_stroke() }

// Whatever else changes the drawing calls this first, since a key can be pressed in mid-stroke.
pub fn finish_stroke() {
  if @sheet.finish_stroke() { save() }
}

pub fn undo_stroke() {
  finish_stroke()
  if @sheet.undo_step() { save() }
}

pub fn clear() { redraw([]) }

pub fn redraw(puffs: [Spot]) {
  finish_stroke()
  if @is_outdated { resume() }
  @sheet.redraw(puffs)
  save()
}

// Shelves the sheet that's on the easel, and takes down this puzzle's.
pub fn turn_to(puzzle: Puzzle) {
  finish_stroke()
  @shelf[@puzzle_key] = @sheet
  @puzzle_key = puzzle.key()
  @sheet = @shelf.swap_remove(@puzzle_key) else Sheet(puzzle.level.forecast.vapor)
}
