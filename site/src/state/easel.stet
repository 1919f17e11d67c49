// The drawing that's in progress.
import extra/undo
import widgets/toasts
import ./drafts
import ../rules/draft { Draft }
import ../rules/pen { Pen }
import ../rules/sky { Spot }
import ../rules/vector { Vector }
import ../rules/weather { Puzzle, Weather }

pub type Tool = pen | eraser

data Stroke { tool: Tool, pen: Pen, before: Draft }

data Sheet { draft: Draft, history: undo.History<Draft> }

pub var draft = Draft(Weather.dawn.vapor)

var stroke: Stroke? = none
var history = undo.History<Draft>.new()
var puzzle_key = Weather.dawn.puzzle().key()

// A look at another puzzle costs the player neither their drawing nor the way back to earlier ones.
var shelf = Map<Text, Sheet>()

// Each puzzle's kept drawing, as its sheet last took it in or saved it. A sheet that has never
// taken it in may not be saved over it.
var last_kept = Map<Text, List<Spot>>()
var was_save_skipped = false

pub live is_stroking = @stroke is not none
pub live can_undo = @history.can_undo()

live kept = drafts.puffs_of(@puzzle_key)

pub live can_resume =
  drafts.have_loaded and not @is_stroking and @last_kept.get(@puzzle_key) != @kept

// Another window has kept a newer drawing than this sheet's.
pub live is_outdated = @can_resume and @last_kept.has(@puzzle_key)

// The sheet takes the drawing that was last kept, on an earlier visit or by another window.
pub fn resume() {
  if not @can_resume { return }

  // The old steps go too, or Undo would save an old drawing over the new one.
  if @is_outdated {
    @draft = Draft(@draft.vapor)
    @history.clear()
  }

  is_touched = @can_undo or not @draft.puffs.is_empty()
  take_in(@kept)
  @last_kept[@puzzle_key] = @kept
  if is_touched { save() }
}

// The kept drawing comes first. Whatever was drawn before it loaded follows, as one step of Undo.
fn take_in(kept: [Spot]) {
  if kept.is_empty() { return }

  early = @draft.puffs.filter(puff => not kept.has(puff))
  @draft = Draft(@draft.vapor)
  @draft.draw(kept.map(puff => puff.point()))
  @history.clear()
  @history.change(edit @draft, it => it.draw(early.map(puff => puff.point())))
}

// A read that was refused may have had a newer drawing in it.
fn save() {
  @was_save_skipped = not drafts.have_loaded or not @last_kept.has(@puzzle_key)
  if @was_save_skipped { return }

  drafts.keep(@puzzle_key, @draft.puffs)
  @last_kept[@puzzle_key] = @draft.puffs
}

task warn_of_refusal {
  await until drafts.are_refused and @was_save_skipped
  toasts.show("Your drawing couldn’t be saved on this device.", kind: :warning)
}

pub fn begin_stroke(tool: Tool, at: Vector) {
  finish_stroke()
  @stroke = Stroke { tool, pen: Pen(at), before: @draft }
  apply(tool, [at])
}

pub fn extend_stroke(at: Vector) {
  var held = @stroke else return
  apply(held.tool, held.pen.move_to(at))
  @stroke = held
}

fn apply(used: Tool, points: [Vector]) {
  match used {
    :pen => @draft.draw(points)
    :eraser => for point in points { @draft.rub_out(point) }
  }
}

pub fn abandon_stroke() {
  if @stroke.take() is some(held) { @draft = held.before }
}

// Whatever else changes the draft calls this first, since a key can be pressed in mid-stroke.
pub fn finish_stroke() {
  held = @stroke.take() else return
  apply(held.tool, held.pen.lift())
  if @draft == held.before { return }

  @history.record(held.before)
  save()
}

pub fn undo_stroke() {
  finish_stroke()
  if @history.undo(edit @draft) { save() }
}

pub fn clear() { redraw([]) }

// Replaces the whole drawing, as one step that can be undone.
pub fn redraw(puffs: [Spot]) {
  finish_stroke()
  if @is_outdated { resume() }
  @history.change(edit @draft, it => {
    it = Draft(it.vapor)
    it.draw(puffs.map(puff => puff.point()))
  })

  save()
}

// Shelves the work that's on the easel, and takes down this puzzle's.
pub fn turn_to(puzzle: Puzzle) {
  finish_stroke()
  @shelf[@puzzle_key] = Sheet { draft: @draft, history: @history }
  @puzzle_key = puzzle.key()
  blank = Sheet { draft: Draft(puzzle.level.forecast.vapor), history: undo.History<Draft>.new() }
  sheet = @shelf.swap_remove(@puzzle_key) else blank
  @draft = sheet.draft
  @history = sheet.history
}
