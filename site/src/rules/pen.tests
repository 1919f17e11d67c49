fn along(xs: [F64]) -> List<Vector> { xs.map(x => Vector { x, y: 7.0 }) }

fn trail_along(xs: [F64]) -> List<F64> { trail(along(xs)).map(puff => puff.x.round_to(6)) }

test "a tap leaves one puff, and no stroke leaves none" {
  expect trail_along([5.0]) == [5.0]
  expect trail_along([]).is_empty()
}

test "a quick stroke and a slow one leave the same puffs" {
  expect trail_along([0.0, 32.0]) == [0.0, 10.0, 20.0, 30.0]
  expect trail_along(List.filled_by(33, x => F64(x))) == [0.0, 10.0, 20.0, 30.0]
}

test "a stroke that stops well past its last puff is finished with another" {
  expect trail_along([0.0, 17.0]) == [0.0, 10.0, 17.0]
}

test "a trembling hand spends no vapor" {
  expect trail_along([0.0, 3.0, -3.0, 3.0, -3.0, 3.0, 0.0]) == [0.0]
}
