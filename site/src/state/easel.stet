// The drawing that's in progress, and the hand that's making it.
import extra/undo
import ./drafts
import ../rules/draft { Draft }
import ../rules/pen { Pen }
import ../rules/sky { Spot }
import ../rules/vector { Vector }
import ../rules/weather { Puzzle, Weather }

pub type Tool = pen | eraser

// `hand` is the pointer that began the stroke, so that a second finger can't take it over.
data Stroke { hand: Int, tool: Tool, pen: Pen, before: Draft }

data Sheet { draft: Draft, history: undo.History<Draft> }

pub var draft = Draft(Weather.dawn.vapor)
pub var tool = Tool.pen
pub var pointer: Vector? = none

var stroke: Stroke? = none
var history = undo.History<Draft>.new()
var puzzle_key = Weather.dawn.puzzle().key()

// A look at another puzzle costs the player neither their drawing nor the way back to earlier ones.
var shelf = Map<Text, Sheet>()

pub live is_stroking = @stroke is not none
pub live can_undo = @history.can_undo()

// A sheet that hasn't been touched since the page opened takes the drawing from an earlier visit.
task resume {
  run while drafts.have_loaded
  restart on @puzzle_key

  if @draft.puffs.is_empty() and not @can_undo and not @is_stroking {
    @draft.draw(drafts.puffs_of(@puzzle_key).map(puff => puff.point()))
  }
}

fn save() { drafts.keep(@puzzle_key, @draft.puffs) }

pub fn choose(next: Tool) { @tool = next }

fn is_held_by_another(hand: Int) -> Bool { @stroke is some(held) and held.hand != hand }

pub fn press(hand: Int, at: Vector) {
  if is_held_by_another(hand) { return }

  finish_stroke()
  @pointer = at
  @stroke = Stroke { hand, tool: @tool, pen: Pen(at), before: @draft }
  apply(@tool, [at])
}

pub fn move_to(hand: Int, at: Vector) {
  if is_held_by_another(hand) { return }

  @pointer = at
  var held = @stroke else return
  apply(held.tool, held.pen.move_to(at))
  @stroke = held
}

fn apply(used: Tool, points: [Vector]) {
  match used {
    :pen => @draft.draw(points)
    :eraser => for point in points { @draft.rub_out(point) }
  }
}

pub fn lift(hand: Int) {
  if @stroke?.hand == hand { finish_stroke() }
}

// The browser has taken the touch for something else, so it wasn't meant as a stroke.
pub fn abandon(hand: Int) {
  if @stroke?.hand != hand { return }
  if @stroke.take() is some(held) { @draft = held.before }
}

pub fn leave(hand: Int) {
  if not is_held_by_another(hand) { @pointer = none }
}

// Whatever else changes the draft calls this first, since a key can be pressed in mid-stroke.
pub fn finish_stroke() {
  held = @stroke.take() else return
  apply(held.tool, held.pen.lift())
  if @draft == held.before { return }

  @history.record(held.before)
  save()
}

pub fn undo_stroke() {
  finish_stroke()
  if @history.undo(edit @draft) { save() }
}

pub fn clear() { redraw([]) }

// Replaces the whole drawing, as one step that can be undone.
pub fn redraw(puffs: [Spot]) {
  finish_stroke()
  @history.change(edit @draft, it => {
    it = Draft(it.vapor)
    it.draw(puffs.map(puff => puff.point()))
  })

  save()
}

// Shelves the work that's on the easel, and takes down this puzzle's.
pub fn turn_to(puzzle: Puzzle) {
  finish_stroke()
  @shelf[@puzzle_key] = Sheet { draft: @draft, history: @history }
  @puzzle_key = puzzle.key()
  blank = Sheet { draft: Draft(puzzle.level.forecast.vapor), history: undo.History<Draft>.new() }
  sheet = @shelf.swap_remove(@puzzle_key) else blank
  @draft = sheet.draft
  @history = sheet.history
  @tool = :pen
}
