import ./fixtures { spots }

fn tap(edit sheet: Sheet, tool: Tool, x: Int) -> Bool {
  sheet.begin_stroke(tool, Vector { x: F64(x), y: 5.0 })
  sheet.finish_stroke()
}

// Where the drawing's puffs are across the sky, now and after each step of Undo.
fn steps_back(take sheet: Sheet) -> List<List<Int>> {
  var seen = List<List<Int>>()
  loop {
    seen.push(sheet.draft.puffs.map(puff => Int(puff.x)))
    if not sheet.undo_step() { return seen }
  }
}

test "only what changes the drawing is a step of Undo" {
  var sheet = Sheet(9)
  expect tap(edit sheet, :pen, 100) and not tap(edit sheet, :eraser, 200)
  sheet.begin_stroke(:pen, Vector { x: 300.0, y: 5.0 })
  sheet.abandon_stroke()
  for _ in 0..2 { sheet.redraw(spots([(400, 5)])) }
  expect steps_back(sheet) == [[400], [100], []]
}

test "what was drawn early follows the kept drawing as one step, as far as the vapor goes" {
  var sheet = Sheet(3)
  for x in [200, 300, 400] { expect tap(edit sheet, :pen, x) }
  sheet.load(spots([(100, 5), (200, 5)]))
  expect sheet.last_kept == spots([(100, 5), (200, 5)])
  expect steps_back(sheet) == [[100, 200, 300], [100, 200]]
}

test "if nothing was kept, loading leaves each step as it was" {
  var sheet = Sheet(3)
  for x in [200, 300] { expect tap(edit sheet, :pen, x) }
  sheet.load([])
  expect sheet.last_kept is some([]) and steps_back(sheet) == [[200, 300], [200], []]
}

test "a newer drawing leaves no way back to the older one, even if it's blank" {
  newer = each(spots([(100, 5)]), [])
  var sheet = Sheet(3)
  expect tap(edit sheet, :pen, 200)
  sheet.replace_with(newer)
  expect sheet.draft.puffs == newer and sheet.last_kept == newer and not sheet.can_undo()
}
