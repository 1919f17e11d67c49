// What's remembered of the attempts at one puzzle. It holds drawings and no scores, since the wind
// gives a drawing the same score whenever it's asked.
import json { Json, RawJson }
import ./attempt { can_fly, fly }
import ./level { Level }
import ./sky { Spot }

pub const most_ghosts = 5

pub type Logbook {
  pub readonly best: List<Spot> = [],
  // The newest comes first.
  pub readonly recent: List<List<Spot>> = [],
  pub readonly flights: u32 = 0,
}

pub Logbook is Json

pub fn Logbook.new() -> Logbook { Logbook {} }

spec fn points(level: Level, puffs: [Spot]) -> Int {
  level.forecast.score(level.dots, puffs).points()
}

pub fn Logbook.record(edit self, level: Level, puffs: [Spot]) {
  spec had_best = can_fly(level, old @best)
  claim if not can_fly(level, puffs) { identical(self, old self) }

  // The best is replaced by a higher score, and by nothing else.
  spec is_new_best = not had_best or points(level, puffs) > points(level, old @best)
  claim if can_fly(level, puffs) {
    @best == if is_new_best { puffs } else { old @best }
  }

  // Nobody loses their best result by trying again.
  claim if had_best {
    can_fly(level, @best) and points(level, @best) >= points(level, old @best)
  }

  // The newest ghost is this drawing. The four latest others follow it, in the order that they had.
  spec others = (old @recent).filter(ghost => ghost != puffs)
  claim if can_fly(level, puffs) { @recent.size > 0 and @recent[0] == puffs }
  claim if can_fly(level, puffs) { @recent[1..] == others[..min(others.size, 4)] }

  // A new drawing pushes no ghost out until there are five.
  claim if (old @recent).size < 5 {
    every ghost in old @recent { @recent.has(ghost) }
  }

  // Hints are earned by this count.
  claim if can_fly(level, puffs) { @flights == min(old @flights + 1, u32.max_value()) }

  attempt = fly(level, puffs) else return
  if attempt.beats(fly(level, @best)) { @best = puffs }

  // A drawing that's flown twice leaves one ghost.
  @recent.retain(earlier => earlier != puffs)
  @recent.insert(0, puffs)
  @recent.truncate(most_ghosts)
  @flights = @flights.checked_add(1) else @flights
}

// A claim can't call `record`, since it edits, so this stands in for it.
pub fn Logbook.recorded(take self, level: Level, puffs: [Spot]) -> Logbook {
  @record(level, puffs)
  self
}

// This logbook with a best that was kept somewhere else, unless its own has beaten that.
pub fn Logbook.restored(self, level: Level, kept: [Spot]) -> Logbook {
  claim result.recent == @recent and result.flights == @flights
  spec is_beaten = can_fly(level, @best) and points(level, @best) > points(level, kept)
  claim result.best == if can_fly(level, kept) and not is_beaten { kept } else { @best }

  // Neither of the two gives way to a worse drawing.
  claim if can_fly(level, kept) { points(level, result.best) >= points(level, kept) }
  claim if can_fly(level, @best) { points(level, result.best) >= points(level, @best) }

  // They're nearly always the same, and scoring them takes a while.
  if kept == @best { return self }

  rival = fly(level, kept) else return self
  if fly(level, @best) is some(own) and own.beats(rival) { return self }
  Logbook { ..copy self, best: kept }
}

// This logbook with the best of its own and these spares. The oldest is first, and wins a tie.
pub fn Logbook.with_spares(self, level: Level, spares: [List<Spot>]) -> Logbook {
  claim result.recent == @recent and result.flights == @flights
  claim result.best == @best or spares.has(result.best)
  claim every kept in spares {
    if can_fly(level, kept) { is_as_good(level, result.best, kept) }
  }

  claim if can_fly(level, @best) { is_as_good(level, result.best, @best) }

  var logbook = self
  for kept in reverse spares { logbook = logbook.restored(level, kept) }
  logbook
}

spec fn is_as_good(level: Level, puffs: [Spot], other: [Spot]) -> Bool {
  can_fly(level, puffs) and points(level, puffs) >= points(level, other)
}

// A saved logbook whose parts haven't been looked into.
data Scraps { best: RawJson?, recent: RawJson?, flights: RawJson? }
Scraps is Json

// Reads a saved logbook. If it's damaged, this leaves out just the parts that can't be read.
pub fn salvage(text: Str) -> Logbook {
  claim if json.try_decode<Logbook>(text) is some(sound) { result == sound }

  // Each puff of the best that can be read is kept, whatever has become of the rest.
  claim if json.try_decode<Logbook>(text) is none
      and json.try_decode<Scraps>(text) is some(scraps)
      and scraps.best is some(best)
      and json.try_decode<List<RawJson>>(best.text()) is some(puffs) {
    result.best == puffs.filter_map(puff => json.try_decode<Spot>(puff.text()))
  }

  if json.try_decode<Logbook>(text) is some(sound) { return sound }

  scraps = json.try_decode<Scraps>(text) else return Logbook()
  Logbook {
    best: sound_puffs(scraps.best),
    recent: items(scraps.recent).map(ghost => sound_puffs(ghost)).filter(puffs => puffs.size > 0),
    flights: json.try_decode<u32>(scraps.flights?.text() else "") else 0,
  }
}

fn sound_puffs(drawing: RawJson?) -> List<Spot> {
  items(drawing).filter_map(puff => json.try_decode<Spot>(puff.text()))
}

// What's missing, or isn't a list, has no items.
fn items(list: RawJson?) -> List<RawJson> {
  json.try_decode<List<RawJson>>(list?.text() else "") else []
}
