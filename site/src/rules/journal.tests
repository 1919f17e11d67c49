import ./fixtures { spots }
import ./weather { Weather }

const first_light = Weather.dawn.puzzle().key()
const thermal = Weather.noon.puzzle().key()

// A journal as the first release saved it, with this for Thermal's logbook.
fn saved_with(logbook: Str) -> Journal {
  sound = `{"best":[{"x":222,"y":220}],"recent":[[{"x":5,"y":6}]],"flights":2}`
  text = `{"logbooks":{"noon:HELLO":` + logbook + `,"dawn:HI":` + sound + `}}`
  read(text) else panic("it has logbooks")
}

fn parts(logbook: Logbook) -> (List<Spot>, List<List<Spot>>, u32) {
  (logbook.best, logbook.recent, logbook.flights)
}

fn is_first_light_whole(journal: Journal) -> Bool {
  parts(journal.logbook_at(first_light)) == (spots([(222, 220)]), [spots([(5, 6)])], 2)
}

test "a logbook that's damaged in any way doesn't touch another" {
  journal = saved_with(
    each(`{}`, `{"best":[{"x":-4,"y":9}]}`, `{"best":7}`, `{"flights":-1}`, `null`, `[]`, `"HI"`)
  )

  expect is_first_light_whole(journal)
  expect journal.logbook_at(thermal) == Logbook()
}

test "whatever stands in one logbook's place, the others are read" (junk: json.Sample) {
  expect is_first_light_whole(saved_with(junk.tree().json()))
}

test "a damaged ghost or count doesn't cost a logbook its best" {
  damage = each(`"recent":[[{"x":1001,"y":0}]]`, `"recent":[7]`, `"recent":{}`, `"flights":1e99`)
  journal = saved_with(`{"best":[{"x":1,"y":2}],` + damage + `}`)
  expect parts(journal.logbook_at(thermal)) == (spots([(1, 2)]), [], 0)
}

test "a damaged puff is left out of its drawing, and the rest is kept" {
  bad = each(`{"x":-4,"y":9}`, `{"x":4,"y":601}`, `{"x":4.5,"y":9}`, `{"x":4}`, `null`)
  drawing = `[{"x":1,"y":2},` + bad + `,{"x":3,"y":4}]`
  journal =
    saved_with(`{"best":` + drawing + `,"recent":[[{"x":7,"y":8}],` + drawing + `],"flights":3}`)

  kept = spots([(1, 2), (3, 4)])
  expect parts(journal.logbook_at(thermal)) == (kept, [spots([(7, 8)]), kept], 3)
}

test "text with no logbooks to make out isn't read" {
  expect read(each("", "[]", `{"logbooks":7}`, `{"logbooks":{"dawn:HI":{"be`)) is none
}
