// The puzzle that's being played, and the flight of the player's drawing through it.
import ./choices
import ./easel
import ./journal
import ./pointer
import ../rules/attempt { Attempt, fly }
import ../rules/choice { Choice }
import ../rules/flight { Flight }
import ../rules/score
import ../rules/weather { Puzzle, Weather }
import ../rules/wind { ticks_per_second }

// A hidden tab gets no frames, so a longer gap than this counts as this many milliseconds.
const longest_frame = 250.0

pub data Launch { attempt: Attempt, flight: Flight }

pub type Phase = drawing | flying(Launch) | landed(Launch)

pub var puzzle = Weather.dawn.puzzle()
pub var phase = Phase.drawing

// The moment that's on show. It has no say in the score, which was settled at the launch.
pub var tick = 0.0

pub live arrival = @puzzle.level.forecast.arrival
pub live logbook = journal.logbook_with_spares(@puzzle)
pub live best = fly(@puzzle.level, @logbook.best)
pub live ghosts = @logbook.recent.filter_map(puffs => fly(@puzzle.level, puffs))

// The drawing that loops beside the sky, that's shared, and that Improve brings back.
pub live looping: Attempt? = match @best {
  some(best) => choice.looping(@puzzle.level, best, choices.choice_of(@puzzle.key()))
  none => none
}

pub live crossed_dots = match easel.crossed_flight {
  some(flown) => score.missed_dots(@puzzle.level.dots, flown.landings)
  none => []
}

pub live is_drawing = @phase is :drawing
pub live is_flying = @phase is :flying(_)
pub live has_landed = @phase is :landed(_)

pub fn open(next: Puzzle) {
  if next.key() == @puzzle.key() { return }

  easel.turn_to(next)
  pointer.choose(:pen)
  @puzzle = next
  back_to_drawing()
}

pub fn release() {
  if not @is_drawing { return }

  easel.finish_stroke()
  attempt = fly(@puzzle.level, easel.draft.puffs) else return
  @phase = :flying(Launch { flight: Flight(@puzzle.level.forecast, attempt.puffs), attempt })
}

task blow {
  run while @is_flying

  var last_frame = await Window.next_frame()
  while @tick < F64(@arrival) {
    now = await Window.next_frame()
    ticks = min(now - last_frame, longest_frame) * F64(ticks_per_second) / 1000.0
    @tick = min(@tick + ticks, F64(@arrival))
    last_frame = now
  }

  land()
}

fn land() {
  :flying(launch) = @phase else return
  if launch.attempt.beats(@best) { end_choice() }
  journal.record(@puzzle, launch.attempt.puffs)
  easel.cross_misses_of(launch.attempt)
  @phase = :landed(launch)
}

pub fn choose_landed_flight() {
  if @phase is :landed(launch) and @best is some(best) {
    choices.keep(@puzzle.key(), Choice(launch.attempt, best))
  }
}

pub fn end_choice() { choices.forget(@puzzle.key()) }

pub fn rewind_to(moment: Int) {
  if @has_landed { @tick = F64(moment.clamp(0, @arrival)) }
}

// The drawing is still on the easel, as it was when it was let go.
pub fn back_to_drawing() {
  @phase = :drawing
  @tick = 0.0
}

pub fn try_again() {
  back_to_drawing()
  pointer.choose(:pen)
  easel.try_again()
}

pub fn improve() {
  puffs = @looping?.puffs else return
  back_to_drawing()
  easel.start_from(puffs)
}
