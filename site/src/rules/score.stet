// The score: the dots that are covered, minus the puffs that are astray.
import ./vector { Vector }

// A puff covers each dot that's this near to its center.
pub const reach = 18.0

pub data Score { covered: Size, strays: Size }

pub fn Score.points(self) -> Int { @covered - @strays }

fn touches(puff: Vector, dot: Vector) -> Bool { puff.distance_to(dot) <= reach }

pub fn is_covered(dot: Vector, puffs: [Vector]) -> Bool { puffs.any(puff => touches(puff, dot)) }

pub fn is_stray(puff: Vector, dots: [Vector]) -> Bool { not dots.any(dot => touches(puff, dot)) }

pub fn judge(dots: [Vector], puffs: [Vector]) -> Score {
  claim result.covered == dots.count(dot => any puff in puffs { touches(puff, dot) })
  claim result.strays == puffs.count(puff => every dot in dots { not touches(puff, dot) })

  // However many puffs are piled on a dot, it counts once.
  claim result.points() <= dots.size

  // Full marks go to a greeting that's whole and clean, and to nothing else.
  claim (result.points() == dots.size)
    == (dots.all(dot => is_covered(dot, puffs)) and not puffs.any(puff => is_stray(puff, dots)))

  Score {
    covered: dots.count(dot => is_covered(dot, puffs)),
    strays: puffs.count(puff => is_stray(puff, dots)),
  }
}

// A puff that lands on the greeting never costs the player anything, and one that misses costs
// exactly a point.
pub proof fn one_more_puff(dots: [Vector], puffs: [Vector], more: [Vector], puff: Vector) {
  require identical(more, puffs + [puff])
  claim if is_stray(puff, dots) {
    judge(dots, more).points() == judge(dots, puffs).points() - 1
  } else {
    judge(dots, more).points() >= judge(dots, puffs).points()
  }
}

// How much of the greeting has to be scored for each star.
const star_percents = [35, 65, 90]

pub const max_stars = star_percents.size

// The least points that earn each star, on a greeting of so many dots.
pub fn star_points(dots: Size) -> List<Int> {
  star_percents.map(percent => (dots * percent).ceil_div(100))
}

pub fn stars(points: Int, dots: Size) -> Size { star_points(dots).count(least => points >= least) }
