import ./fixtures { letter_l, spots }

test "puffs are scored where they are at the announced tick, and at no other" {
  // The first lands on the stem. The second crosses it early, and the third would come late.
  attempt = fly(letter_l(), spots([(251, 300), (300, 300), (200, 300)])) else panic("it flies")
  expect attempt.landings.map(at => at.x.round()) == [451.0, 500.0, 400.0]
  expect attempt.score == Score { covered: 1, strays: 2 }
  expect attempt.points() == -1
  expect attempt.hits_among(attempt.landings) == attempt.landings[..1]
  expect attempt.strays_among(attempt.landings) == attempt.landings[1..]
}

test "nothing flies without puffs, or with more than there's vapor for" {
  puff = Spot { x: 5, y: 5 }
  expect fly(letter_l(), []) is none
  expect fly(letter_l(), List.filled(40, puff)) is not none
  expect fly(letter_l(), List.filled(41, puff)) is none
}
