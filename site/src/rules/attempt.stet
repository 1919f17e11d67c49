// One drawing, let go into a level's wind.
import ./level { Level }
import ./score { Score }
import ./sky { Spot }
import ./vector { Vector }

// The score can't be set by hand, so it's always the one that these puffs earned.
pub type Attempt {
  pub readonly puffs: List<Spot>,
  pub readonly score: Score,
  pub readonly stars: Size,
  // These two have an entry for each puff, and tell how it stood at the announced tick.
  pub readonly landings: List<Vector>,
  pub readonly is_stray: List<Bool>,
}
  claim @landings.size == @puffs.size and @is_stray.size == @puffs.size

  // As many puffs are marked astray as the score takes points for.
  claim @is_stray.count(is_marked => is_marked) == @score.strays

pub fn can_fly(level: Level, puffs: [Spot]) -> Bool { 0 < puffs.size <= level.forecast.vapor }

// Drawings also come from storage and from links, so the vapor is checked again here.
pub fn fly(level: Level, puffs: [Spot]) -> Attempt? {
  claim (result is none) == (puffs.is_empty() or puffs.size > level.forecast.vapor)
  claim if result is some(attempt) {
    attempt.puffs == puffs and attempt.score == level.forecast.score(level.dots, puffs)
  }

  // A puff's landing depends on where it starts, and on no other puff.
  claim if result is some(attempt) {
    every i, puff in puffs {
      identical(
        attempt.landings[i],
        level.forecast.wind.carry(puff.point(), level.forecast.arrival),
      )
    }
  }

  // The score, the marks and the stars all come from those landings.
  claim if result is some(attempt) { attempt.score == score.judge(level.dots, attempt.landings) }
  claim if result is some(attempt) {
    every i, landing in attempt.landings {
      attempt.is_stray[i] == score.is_stray(landing, level.dots)
    }
  }

  claim if result is some(attempt) {
    attempt.stars == score.stars(attempt.score.covered - attempt.score.strays, level.dots.size)
  }

  // Nobody who writes the whole greeting cleanly misses a star, and no star comes for nothing.
  claim if result is some(attempt) and attempt.points() == level.dots.size { attempt.stars == 3 }
  claim if result is some(attempt) and attempt.points() <= 0 { attempt.stars == 0 }

  if not can_fly(level, puffs) { return none }
  landings = puffs.map(puff => level.forecast.landing(puff))
  is_stray = landings.map(landing => score.is_stray(landing, level.dots))
  earned = score.judge(level.dots, landings)
  stars = score.stars(earned.points(), level.dots.size)
  Attempt { puffs, score: earned, stars, landings, is_stray }
}

pub fn Attempt.points(self) -> Int { @score.points() }

// A tie doesn't beat the best, and any flight does if there's none.
pub fn Attempt.beats(self, best: read Attempt?) -> Bool {
  claim result == if best is some(held) { @score.points() > held.score.points() } else { true }

  held = best else return true
  @points() > held.points()
}

// Given where each puff is at some moment, these pick out the ones that end up astray, or don't.
pub fn Attempt.strays_among(self, places: [Vector]) -> List<Vector> {
  require places.size == @puffs.size
  claim identical(result, range_list(0, places.size).filter(i => @is_stray[i]).map(i => places[i]))

  @among(places, true)
}

pub fn Attempt.hits_among(self, places: [Vector]) -> List<Vector> {
  require places.size == @puffs.size
  claim identical(
    result,
    range_list(0, places.size).filter(i => not @is_stray[i]).map(i => places[i]),
  )

  @among(places, false)
}

fn Attempt.among(self, places: [Vector], is_stray: Bool) -> List<Vector> {
  var found = List<Vector>()
  for i, place in places {
    if @is_stray[i] == is_stray { found.push(place) }
  }

  found
}
