// A level is a greeting that has been traced back through a wind, and found to be possible.
import ./lettering { Banner, Letter, Misprint, TooLongForBanner }
import ./pen
import ./score { Score, is_covered, judge }
import ./sky { Spot }
import ./vector { Vector }
import ./wind { Wind }

// How finely a stroke is sampled before it's traced back, in pixels.
const trace_gap = 5.0

// `arrival` is the tick at which the balloon comes, and the sky is scored.
pub data Forecast { wind: Wind, arrival: Size, vapor: Size, banner: Banner }

// The strokes that the wind will bend into one letter, and a puff for each dot that they miss.
pub data Trace { strokes: List<List<Vector>>, extras: List<Spot> = [] }

// Why a greeting can't go on the banner. It may yet be given room, so the player isn't told.
pub type Misfit = too_long | outside_sky | too_much_vapor(needed: Int)

// Why a greeting can't be played in a sky at all.
pub type Refusal =
  | misprint(Misprint)
  | too_wide(words: List<Text>)
  | no_room
  | outside_sky
  | torn_apart

pub type Level {
  pub readonly greeting: Text,
  pub readonly lines: List<Text>,
  pub readonly forecast: Forecast,
  pub readonly dots: List<Vector>,
  pub readonly traces: List<Trace>,
  // The puffs that a pen leaves along the traces, and the extras. As Spots, they're in the sky.
  pub readonly answer: List<Spot>,
}
  // Nobody is ever set a greeting that can't be written in full with the vapor that they have.
  claim @answer.size <= @forecast.vapor
  claim @forecast.score(@dots, @answer).points() == @dots.size > 0

  // That drawing is the one that the hints show.
  claim puffs_along(@traces) == @answer

// Where a puff is when the balloon arrives.
pub fn Forecast.landing(self, puff: Spot) -> Vector { @wind.carry(puff.point(), @arrival) }

pub fn Forecast.score(self, dots: [Vector], puffs: [Spot]) -> Score {
  judge(dots, puffs.map(puff => @landing(puff)))
}

fn Forecast.trace(self, letter: Letter) -> Trace {
  Trace {
    strokes: letter.strokes.map(stroke => {
      stroke.sampled(trace_gap).map(point => @wind.trace_back(point, @arrival))
    }),
  }
}

// Where the wind pulls two puffs far apart, a dot can fall between them. This gives each such dot a
// puff of its own in its letter's trace, if that would cover it.
fn Forecast.fill_gaps(self, edit traces: List<Trace>, letters: [Letter], drawn: [Spot]) {
  var landings = drawn.map(puff => @landing(puff))
  for i, letter in letters {
    for dot in lettering.dots_of([letter]) {
      if is_covered(dot, landings) { continue }

      puff = Spot.near(@wind.trace_back(dot, @arrival)) else continue
      landing = @landing(puff)
      if is_covered(dot, [landing]) {
        traces[i].extras.push(puff)
        landings.push(landing)
      }
    }
  }
}

// A greeting on the forecast's banner, with the forecast's vapor.
pub fn Level.new(greeting: Str, forecast: Forecast) -> Level fails Misfit | Refusal {
  claim if succeeds {
    result.greeting == greeting and identical(result.forecast, forecast)
  }

  claim if succeeds {
    identical(result.dots, lettering.dots_of(lettering.lay_out(greeting, forecast.banner)))
  }

  letters = lettering.lay_out(greeting, forecast.banner) catch e {
    match e {
      TooLongForBanner(_) => fail Misfit.too_long
      Misprint(misprint) => fail Refusal.misprint(misprint)
    }
  }

  trial = forecast.try_out(letters) else fail Misfit.outside_sky
  if trial.answer.size > forecast.vapor { fail Misfit.too_much_vapor(trial.answer.size) }
  trial.into_level(greeting, [greeting], forecast)
}

// A greeting on these lines, which hang from `top`, with as much vapor as that calls for.
pub fn Level.given_room(greeting: Str, lines: [Text], top: Vector, forecast: Forecast) -> Level {
  claim if succeeds { result.greeting == greeting and result.has_room_in(forecast) }

  trial = forecast.try_out(lettering.stack(lines, top)) else fail Refusal.outside_sky
  vapor = vapor_with_room(trial.answer.size, forecast.vapor)
  trial.into_level(greeting, lines, Forecast { ..forecast, vapor })
}

// It has the forecast's wind and tick, and the vapor that goes with being given room.
pub spec fn Level.has_room_in(self, forecast: Forecast) -> Bool {
  identical(@forecast, Forecast {
    ..forecast,
    vapor: vapor_with_room(@answer.size, forecast.vapor),
  })
}

pub fn vapor_with_room(needed: Size, least: Size) -> Size {
  // It's the least multiple of ten that's a quarter more than is needed, unless `least` is more.
  claim result >= least and 4 * result >= 5 * needed
  claim result == least or (result % 10 == 0 and 4 * (result - 10) < 5 * needed)
  claim result % 10 == 0 or 4 * (result - result % 10) >= 5 * needed

  max((needed * 5).ceil_div(40) * 10, least)
}

// What comes of tracing some letters back, drawing that with the player's own pen, and letting the
// wind blow it forward again.
data Trial { dots: List<Vector>, traces: List<Trace>, answer: List<Spot>, earned: Score }

// This is none if the drawing would leave the sky.
fn Forecast.try_out(self, letters: [Letter]) -> Trial? {
  dots = lettering.dots_of(letters)
  var traces = letters.map(letter => @trace(letter))
  var answer = try puffs_along(traces)
  var earned = @score(dots, answer)
  if earned.covered < dots.size {
    @fill_gaps(edit traces, letters, answer)
    answer = try puffs_along(traces)
    earned = @score(dots, answer)
  }

  Trial { dots, traces, answer, earned }
}

// The only way to make a level.
fn Trial.into_level(take self, greeting: Str, lines: [Text], forecast: Forecast) -> Level {
  proved require @answer.size <= forecast.vapor
  proved require puffs_along(@traces) == @answer and @earned == forecast.score(@dots, @answer)

  Trial { dots, traces, answer, earned } = take self
  if dots.is_empty() { fail Refusal.misprint(:blank) }
  if earned.points() != dots.size { fail Refusal.torn_apart }

  Level { greeting, lines, forecast, dots, traces, answer }
}

// This is none if a stroke leaves the sky.
fn puffs_along(traces: [Trace]) -> List<Spot>? {
  var puffs = List<Spot>()
  for stroke in traces.flat_map(trace => trace.strokes) {
    if stroke.any(point => Spot.near(point) is none) { return none }
    for point in pen.trail(stroke) { puffs.push(try Spot.near(point)) }
  }

  puffs + traces.flat_map(trace => trace.extras)
}
