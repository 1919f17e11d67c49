// The puzzle that's being played.
import ./easel
import ../rules/draft { Draft }
import ../rules/weather { Puzzle, Weather }

pub var puzzle = Weather.dawn.puzzle()

// A look at another sky doesn't cost the player the drawing that they've begun.
var shelved = Map<Text, Draft>()

pub fn open(next: Puzzle) {
  if next.key() == @puzzle.key() { return }

  waiting = @shelved.get(next.key()) else Draft(next.level.forecast.vapor)
  @shelved[@puzzle.key()] = easel.swap(waiting)
  @puzzle = next
}
