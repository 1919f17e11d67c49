// The score: the dots that are covered, minus the puffs that are astray.
import ./vector { Vector }

// A puff covers each dot that's this near to its center.
pub const reach = 18.0

pub data Score { covered: Size, strays: Size }

pub fn Score.points(self) -> Int {
  claim result + @strays == @covered

  @covered - @strays
}

fn touches(puff: Vector, dot: Vector) -> Bool {
  // The reach is a circle of 18 pixels, as nearly as floats can tell. 324 is its square.
  spec across = dot.x - puff.x
  spec down = dot.y - puff.y
  claim if across.abs() <= 1e6 and down.abs() <= 1e6 {
    if result {
      across * across + down * down <= 324.001
    } else {
      across * across + down * down >= 323.999
    }
  }

  puff.distance_to(dot) <= reach
}

pub fn is_covered(dot: Vector, puffs: [Vector]) -> Bool {
  claim result == any puff in puffs { touches(puff, dot) }

  puffs.any(puff => touches(puff, dot))
}

pub fn is_stray(puff: Vector, dots: [Vector]) -> Bool {
  claim result == every dot in dots { not touches(puff, dot) }

  not dots.any(dot => touches(puff, dot))
}

pub fn judge(dots: [Vector], puffs: [Vector]) -> Score {
  claim result.covered == dots.count(dot => any puff in puffs { touches(puff, dot) })
  claim result.strays == puffs.count(puff => every dot in dots { not touches(puff, dot) })

  // However many puffs are piled on a dot, it counts once.
  claim result.points() <= dots.size

  // Full marks go to a greeting that's whole and clean, and to nothing else.
  claim (result.points() == dots.size)
    == (dots.all(dot => is_covered(dot, puffs)) and not puffs.any(puff => is_stray(puff, dots)))

  Score {
    covered: dots.count(dot => is_covered(dot, puffs)),
    strays: puffs.count(puff => is_stray(puff, dots)),
  }
}

pub fn missed_dots(dots: [Vector], puffs: [Vector]) -> List<Vector> {
  claim identical(result, dots.filter(dot => every puff in puffs { not touches(puff, dot) }))

  // As many dots are marked as missed as the score gives no point for.
  claim result.size + judge(dots, puffs).covered == dots.size

  dots.filter(dot => not is_covered(dot, puffs))
}

// A puff that lands on the greeting never costs the player anything, and one that misses costs
// exactly a point.
pub proof fn one_more_puff(dots: [Vector], puffs: [Vector], more: [Vector], puff: Vector) {
  require identical(more, puffs + [puff])
  claim if is_stray(puff, dots) {
    judge(dots, more).points() == judge(dots, puffs).points() - 1
  } else {
    judge(dots, more).points() >= judge(dots, puffs).points()
  }
}

// How much of the greeting has to be scored for each star.
const star_percents = [35, 65, 90]

pub const max_stars = star_percents.size

// The least points that earn each star, on a greeting of so many dots.
pub fn star_points(dots: Size) -> List<Int> {
  // The goals that a player is shown are the ones that they're judged by.
  claim result.size == 3
  claim every i, least in result { stars(least, dots) > i and stars(least - 1, dots) <= i }

  star_percents.map(percent => (dots * percent).ceil_div(100))
}

pub fn stars(points: Int, dots: Size) -> Size {
  claim result <= 3
  claim (result >= 1) == (100 * points >= 35 * dots)
  claim (result >= 2) == (100 * points >= 65 * dots)
  claim (result == 3) == (100 * points >= 90 * dots)

  star_points(dots).count(least => points >= least)
}
