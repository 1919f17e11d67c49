// One puzzle's work: the drawing, the stroke that's being added, and the steps of Undo.
import extra/undo
import ./attempt { Attempt }
import ./draft { Draft }
import ./pen { Pen }
import ./sky { Spot }
import ./vector { Vector }

pub type Tool = pen | eraser

data Stroke { tool: Tool, pen: Pen, before: Draft }

pub type Sheet {
  pub readonly draft: Draft,
  // The kept drawing, as this sheet last took it in or was saved. It's none until that has loaded.
  pub readonly last_kept: List<Spot>? = none,
  // The last flight, for as long as the dots that it missed have red crosses.
  pub readonly crossed_flight: Attempt? = none,
  stroke: Stroke? = none,
  history: undo.History<Draft>,
}

pub fn Sheet.new(vapor: Size) -> Sheet {
  Sheet { draft: Draft(vapor), history: undo.History<Draft>.new() }
}

pub fn Sheet.is_stroking(self) -> Bool { @stroke is not none }

pub fn Sheet.can_undo(self) -> Bool { @history.can_undo() }

pub fn Sheet.is_untouched(self) -> Bool { @draft.puffs.is_empty() and not @can_undo() }

pub fn Sheet.begin_stroke(edit self, tool: Tool, at: Vector) {
  @stroke = Stroke { tool, pen: Pen(at), before: @draft }
  @apply(tool, [at])
}

pub fn Sheet.extend_stroke(edit self, to: Vector) {
  var stroke = @stroke.take() else return
  @apply(stroke.tool, stroke.pen.move_to(to))
  @stroke = stroke
}

pub fn Sheet.abandon_stroke(edit self) {
  if @stroke.take() is some(stroke) { @draft = stroke.before }
}

// Returns whether the stroke changed the drawing. One that didn't is no step of Undo.
pub fn Sheet.finish_stroke(edit self) -> Bool {
  stroke = @stroke.take() else return false
  @apply(stroke.tool, stroke.pen.lift())
  if @draft == stroke.before { return false }

  @history.record(stroke.before)
  true
}

fn Sheet.apply(edit self, tool: Tool, points: [Vector]) {
  match tool {
    :pen => @draft.draw(points)
    :eraser => for point in points { @draft.rub_out(point) }
  }
}

// Returns whether there was a step to take back.
pub fn Sheet.undo_step(edit self) -> Bool { @history.undo(edit @draft) }

// Replaces the whole drawing, as one step of Undo.
pub fn Sheet.redraw(edit self, puffs: [Spot]) {
  @history.change(edit @draft, it => it = Draft.of(puffs, it.vapor))
}

// Takes in the kept drawing for the first time. Whatever was drawn before it loaded comes after it,
// as one step of Undo.
pub fn Sheet.load(edit self, kept: [Spot]) {
  @last_kept = kept
  if kept.is_empty() { return }

  early = @draft.puffs.filter(puff => not kept.has(puff))
  @replace_with(kept)
  @redraw(kept + early)
}

// Shows this kept drawing in place of the sheet's own. The steps of Undo go too, or one of them
// would be saved over it.
pub fn Sheet.replace_with(edit self, kept: [Spot]) {
  @draft = Draft.of(kept, @draft.vapor)
  @last_kept = kept
  @history.clear()
}

pub fn Sheet.note_saved(edit self) { @last_kept = @draft.puffs }

pub fn Sheet.cross_misses_of(edit self, flight: Attempt) { @crossed_flight = flight }

pub fn Sheet.drop_crosses(edit self) { @crossed_flight = none }
