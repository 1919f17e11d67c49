import ./attempt
import ./fixtures { spots, steady }
import ./weather { Weather }

test "a flight moves smoothly between ticks, and stops at its ends" {
  flight = Flight(steady, spots([(100, 50)]))
  xs = [-9.0, 0.0, 1.5, 60.0, 105.0, 999.0].map(tick => flight.puffs_at(tick)[0].x.round_to(6))
  expect xs == [100.0, 100.0, 105.0, 300.0, 450.0, 450.0]
}

test "what's shown at the announced tick is exactly what's scored" (puffs: List<Spot>) {
  level = each(Weather.all).puzzle().level
  flown = attempt.fly(level, puffs) else return
  expect Flight(level.forecast, puffs).puffs_at(F64(level.forecast.arrival)) == flown.landings
}
