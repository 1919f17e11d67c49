import ./fixtures { letter_l, spots }

fn flown(puffs: [(Int, Int)]) -> Attempt {
  fly(letter_l(), spots(puffs)) else panic("it's within the vapor")
}

test "a choice loops, whatever it scored, until the best is beaten" {
  (best, tie, better) = (flown([(251, 300)]), flown([(251, 205)]), flown([(251, 310)]))
  chosen = each(flown([(5, 5)]), flown([(251, 395)]))
  expect [best, tie, better].map(attempt => attempt.points()) == [1, 1, 2]
  expect looping(letter_l(), best, none).puffs == best.puffs
  expect looping(letter_l(), best, Choice(chosen, best)).puffs == chosen.puffs
  expect looping(letter_l(), tie, Choice(chosen, best)).puffs == chosen.puffs
  expect looping(letter_l(), better, Choice(chosen, best)).puffs == better.puffs
}

test "a saved choice with no puffs, or too many, leaves the best to loop" {
  best = flown([(251, 300)])
  damaged = Choice { puffs: List.filled(each(0, 41), Spot { x: 5, y: 5 }), high_score: 1 }
  expect looping(letter_l(), best, damaged).puffs == best.puffs
}
