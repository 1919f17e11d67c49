fn along(xs: [F64]) -> List<Vector> { xs.map(x => Vector { x, y: 300.0 }) }

test "drawing stops when the vapor runs out" {
  var draft = Draft(3)
  draft.draw(along([10.0, 20.4]))
  expect draft.vapor_left() == 1
  draft.draw(along([29.6, 40.0, 50.0]))
  expect draft.puffs.map(puff => puff.x) == [10, 20, 30]
  expect draft.vapor_left() == 0
}

test "what's outside the sky isn't drawn, and costs nothing" {
  var draft = Draft(9)
  draft.draw(along([-1.0, 0.0, 1000.0, 1001.0, F64.nan()]))
  draft.draw([Vector { y: -1.0 }, Vector { y: 601.0 }])
  expect draft.puffs == [Spot { x: 0, y: 300 }, Spot { x: 1000, y: 300 }]
}

test "the eraser gives back the vapor of the puffs under it" {
  var draft = Draft(4)
  draft.draw(along([77.0, 78.0, 122.0, 123.0]))
  draft.rub_out(Vector { x: 100.0, y: 300.0 })
  expect draft.puffs.map(puff => puff.x) == [77, 123]
  expect draft.vapor_left() == 2
}
