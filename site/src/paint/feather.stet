// A feather that's dropped at the pointer, to show where a puff would go from there.
import browser
import ./brush { Brush }
import ./palette { gold }
import ../rules/score
import ../rules/sky { Spot }
import ../rules/vector { Vector }
import ../rules/weather { Puzzle }

const ticks_between_beads = 5

pub fn paint(brush: Brush, puzzle: Puzzle, from: Spot) {
  forecast = puzzle.level.forecast
  ticks = forecast.arrival * puzzle.weather.sight / 100
  track = forecast.wind.track(from.point(), ticks)
  brush.discs(track.chunks(ticks_between_beads).map(part => part[0]), 1.7, "white")

  // In the later skies, the feather stops short and leaves the rest to be guessed.
  end = track[ticks]
  if ticks == forecast.arrival {
    is_astray = score.is_stray(end, puzzle.level.dots)
    brush.discs([end], score.reach, if is_astray { "rgb(255 255 255 / 0.1)" } else { "{gold}55" })
    brush.stroke(2.0, if is_astray { "rgb(255 255 255 / 0.7)" } else { gold })
  }

  plume(brush, end, forecast.wind.velocity(end))
}

fn plume(brush: Brush, at: Vector, heading: Vector) {
  context = brush.context
  context.save()
  context.translate(at.x, at.y)
  context.rotate(heading.y.atan2(heading.x) - 0.5)
  context.begin_path()
  context.move_to(-8, 0)
  context.bezier_curve_to(-5, -7, 6, -7, 13, -2)
  context.bezier_curve_to(7, 5, -3, 7, -8, 0)
  brush.fill("white")
  brush.lines([[Vector { x: -13.0, y: 1.0 }, Vector { x: -8.0 }]], 1.5, "white")
  brush.lines([[Vector { x: -8.0 }, Vector { x: 8.0, y: -1.5 }]], 1.0, "#8f9bd0")
  context.restore()
}
