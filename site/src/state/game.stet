// The puzzle that's being played.
import ../rules/weather { Puzzle, Weather }

pub var puzzle = Weather.dawn.puzzle()

pub fn open(next: Puzzle) { @puzzle = next }
