import ./fixtures { letter_l, spots }

test "a spare's key gives back its puzzle's, and so does an earlier release's" {
  expect key_of("dawn:HI", spots([(5, 33)])) == "dawn:HI@x1-0511"
  expect puzzle_key_in(each("dawn:HI@x1-0511", "dawn:HI")) == "dawn:HI"
}

test "a best takes the place of each other spare that isn't better" {
  (one, tie, two) = (spots([(251, 300)]), spots([(251, 205)]), spots([(251, 310)]))
  best = fly(letter_l(), one) else panic("it's within the vapor")
  expect needless(letter_l(), best, [spots([(5, 5)]), one, two, tie]) == [spots([(5, 5)]), tie]
}
