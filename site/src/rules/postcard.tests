import ./fixtures { spots }
import ./weather { Weather }

test "a drawing reads back exactly" (puffs: List<Spot>) {
  expect decode(encode(puffs)) == some(puffs)
}

test "a link spells out its puzzle and its drawing" {
  puzzle = Puzzle(:night, "OH HI?")
  expect query(puzzle, spots([(33, 0), (1000, 600)]))
    == "?sky=night&greeting=OH%20HI%3F&cloud=x2-1100v8io"
}

test "a drawing that's cut short, misspelled or outside the sky isn't read" {
  expect decode(each("1100v8i", "110z", "11é", "v9io", "v8ip")) is none
}

test "a drawing with more or fewer puffs than its count isn't read" {
  expect decode(each("x2-1100", "x1-1100v8io", "x-1100", "x1100", "x1-110z")) is none
}

test "no cut of a full-marks link holds a drawing" {
  (weather, greeting) = each((Weather.dawn, "HI"), (Weather.night, "OH HI?"))
  puzzle = Puzzle(weather, greeting)
  link = query(puzzle, puzzle.level.answer)
  for length in 1..=link.size {
    (_, cloud) = link.first_bytes(length).cut_text("&cloud=")
    puffs = decode(cloud else "") else []
    expect puffs == if length == link.size { puzzle.level.answer } else { [] }
  }
}

test "a greeting's marks and accents can't be taken for a part of the link" {
  expect query(Puzzle(:night, "É & I'M, 4!"), spots([(33, 0)]))
    == "?sky=night&greeting=%C3%89%20%26%20I%27M%2C%204!&cloud=x1-1100"
}
