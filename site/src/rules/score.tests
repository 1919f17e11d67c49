fn row(xs: [F64]) -> List<Vector> { xs.map(x => Vector { x, y: 50.0 }) }

test "an empty sky scores nothing" {
  expect judge(row([0.0, 100.0]), []) == Score { covered: 0, strays: 0 }
}

test "a puff covers a dot at 18 pixels, and no further" {
  expect judge(row([0.0]), row([18.0])) == Score { covered: 1, strays: 0 }
  expect judge(row([0.0]), row([18.01])) == Score { covered: 0, strays: 1 }
  expect judge(row([0.0]), [Vector { x: 13.0, y: 63.0 }]) == Score { covered: 0, strays: 1 }
}

test "one puff can cover two dots, and three puffs on one dot count once" {
  dots = row([0.0, 20.0, 100.0, 200.0])
  score = judge(dots, row([10.0, 99.0, 100.0, 101.0, 500.0]))
  expect score == Score { covered: 3, strays: 1 }
  expect score.points() == 2
}

test "strays can take the score below zero" {
  expect judge(row([0.0]), row([0.0, 100.0, 100.0, 200.0])).points() == -2
}

test "stars come at 35, 65 and 90 percent, rounded up" {
  expect star_points(30) == [11, 20, 27]
  expect [-5, 10, 11, 19, 20, 26, 27, 30].map(points => stars(points, 30))
    == [0, 0, 1, 1, 2, 2, 3, 3]
}
