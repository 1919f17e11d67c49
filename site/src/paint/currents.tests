// It runs to the right, with a point for every ten pixels.
const eastward: List<Vector> = List.filled_by(21, i => Vector { x: 10.0 * F64(i) })

test "an arrow points the way that the wind blows" {
  found = arrows(eastward, 0.0)
  expect found.map(arrow => arrow.map(point => point.x.round())) == [[164.0, 170.0, 164.0]]
}

test "a wisp slides downwind" {
  tips = [6.0, 8.5].map(traveled => wisps(eastward, traveled)[0][wisp_length].x)
  expect tips == [60.0, 85.0]
}
