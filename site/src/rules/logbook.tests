import ./fixtures { letter_l, spots }

test "the best stays until it's beaten, and a tie doesn't beat it" {
  (one, another, two) = (spots([(251, 300)]), spots([(251, 205)]), spots([(251, 310)]))
  var logbook = Logbook()
  logbook.record(letter_l(), spots([(5, 5)]))
  expect logbook.best == spots([(5, 5)])
  logbook.record(letter_l(), one)
  logbook.record(letter_l(), another)
  logbook.record(letter_l(), spots([(5, 5)]))
  expect logbook.best == one
  logbook.record(letter_l(), two)
  expect logbook.best == two and logbook.flights == 5
}

test "the five latest drawings are kept, each of them once" {
  var logbook = Logbook()
  for x in [1, 2, 3, 4, 5, 3, 6] { logbook.record(letter_l(), spots([(x, 5)])) }
  expect logbook.recent.map(puffs => puffs[0].x) == [6, 3, 5, 4, 2]
}

test "a saved best that has too many puffs doesn't stand in the way" {
  var logbook = Logbook { best: List.filled(41, Spot { x: 251, y: 300 }) }
  logbook.record(letter_l(), spots([(5, 5)]))
  expect logbook.best == spots([(5, 5)])
}

test "a best that was kept elsewhere is restored unless it's beaten, and a tie doesn't beat it" {
  (one, another, two) = (spots([(251, 300)]), spots([(251, 205)]), spots([(251, 310)]))
  expect Logbook().restored(letter_l(), one).best == one
  expect Logbook { best: another }.restored(letter_l(), one).best == one
  expect Logbook { best: two }.restored(letter_l(), one).best == two
  expect Logbook { best: one }.restored(letter_l(), []).best == one
}

test "of several spares the best is used, and of two that tie, the older" {
  (one, another, two) = (spots([(251, 300)]), spots([(251, 205)]), spots([(251, 310)]))
  expect Logbook { best: one }.with_spares(letter_l(), []).best == one
  expect Logbook { best: another }.with_spares(letter_l(), [[], one, another]).best == one
  expect Logbook().with_spares(letter_l(), [one, two, another]).best == two
}
