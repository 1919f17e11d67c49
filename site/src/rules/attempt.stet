// One drawing, let go into a level's wind.
import ./level { Level }
import ./score { Score }
import ./sky { Spot }
import ./vector { Vector }

// The score can't be set by hand, so it's always the one that these puffs earned.
pub type Attempt {
  pub readonly puffs: List<Spot>,
  pub readonly score: Score,
  // Where each puff is at the announced tick.
  pub readonly landings: List<Vector>,
}

pub fn can_fly(level: Level, puffs: [Spot]) -> Bool { 0 < puffs.size <= level.forecast.vapor }

// Drawings also come from storage and from links, so the vapor is checked again here.
pub fn fly(level: Level, puffs: [Spot]) -> Attempt? {
  claim (result is none) == (puffs.is_empty() or puffs.size > level.forecast.vapor)
  claim if result is some(attempt) {
    attempt.puffs == puffs and attempt.score == level.forecast.score(level.dots, puffs)
  }

  if not can_fly(level, puffs) { return none }
  landings = puffs.map(puff => level.forecast.landing(puff))
  Attempt { puffs, landings, score: score.judge(level.dots, landings) }
}

pub fn Attempt.points(self) -> Int { @score.points() }
