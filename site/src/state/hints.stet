// A hint shows where one letter has to start. Each flight earns another, so nobody stays stuck.
import ./game
import ../rules/level { Trace }

var asked_for = Map<Text, Int>()

// The first sky gives its first letter away, to show how the game goes.
live free = if game.puzzle.weather == :dawn { 1 } else { 0 }
live taken = @asked_for.get(game.puzzle.key()) else 0
live traces = game.puzzle.level.traces

pub live shown: List<Trace> = @traces[..min(@free + @taken, @traces.size)]
pub live extras = @shown.flat_map(trace => trace.extras)
pub live are_all_shown = @shown.size == @traces.size
pub live can_ask = not @are_all_shown and @taken < game.logbook.flights

pub fn ask() {
  if @can_ask { @asked_for[game.puzzle.key()] = @taken + 1 }
}
