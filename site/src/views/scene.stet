// What goes into each frame of the sky that the player draws in, from back to front.
import browser
import ../paint/balloon
import ../paint/brush { Brush }
import ../paint/clouds
import ../paint/currents
import ../paint/feather
import ../paint/folk { Mood }
import ../paint/ghosts
import ../paint/layer { Layer }
import ../paint/marks
import ../paint/scenery
import ../paint/streamlines { streamlines }
import ../rules/attempt { Attempt }
import ../rules/sky { Spot }
import ../rules/weather { Weather }
import ../state/easel
import ../state/game
import ../state/hints
import ../state/keys
import ../state/motion
import ../state/pointer

// Ghosts fade back once the wind is blowing, so that they don't crowd the greeting.
const ghosts_in_flight = 0.4

type GhostLayer = Layer<List<Attempt>>

live wind_lines = streamlines(game.puzzle.level.forecast.wind)

live mood: Mood = match game.phase {
  :drawing => :hopeful
  :flying(_) => :breathless
  :landed(launch) => folk.mood_for(launch.attempt.stars)
}

pub fn animate(canvas: HTMLCanvasElement) {
  var sky_layer = Layer<Weather>.new(), ghost_layer = GhostLayer.new()
  loop {
    now = await Window.next_frame()
    brush = Brush.for_canvas(canvas) else return
    sky_layer.update(brush, game.puzzle.weather, (layer, weather) => paint_sky(layer, weather))
    sky_layer.show(brush)
    ghost_layer.update(brush, game.ghosts, (layer, attempts) => ghosts.paint(layer, attempts))
    paint(brush, ghost_layer, motion.idle_seconds(now))
  }
}

fn paint_sky(brush: Brush, weather: Weather) {
  scenery.backdrop(brush, weather)
  currents.paint_lines(brush, @wind_lines)
}

fn paint(brush: Brush, ghost_layer: GhostLayer, seconds: F64) {
  weather = game.puzzle.weather
  currents.paint_wisps(brush, @wind_lines, seconds)
  balloon.paint(brush, game.tick / F64(game.arrival), seconds, is_waving: @mood == :delighted)
  scenery.cloud_bank(brush, weather, seconds)
  folk.paint(brush, weather, @mood, seconds)
  match game.phase {
    :drawing => paint_drawing(brush, ghost_layer)
    :flying(launch) => paint_flight(brush, ghost_layer, launch)
    :landed(launch) => paint_result(brush, ghost_layer, launch)
  }
}

fn paint_drawing(brush: Brush, ghost_layer: GhostLayer) {
  marks.hints(brush, hints.shown)
  clouds.trail(brush, game.puzzle.weather, easel.draft.puffs.map(puff => puff.point()), 0.0)

  // Ghosts go on top here, so that a drawing that's being touched up shows which puffs strayed.
  ghost_layer.show(brush)
  marks.dots(brush, game.puzzle.level.dots)
  marks.missed(brush, game.crossed_dots)
  marks.extras(brush, hints.extras)
  at = pointer.place else return
  match pointer.tool {
    :pen => if Spot.near(at) is some(spot) { feather.paint(brush, game.puzzle, spot) }
    :eraser => marks.eraser(brush, at)
  }

  if keys.are_steering { marks.pen(brush, at) }
}

fn paint_flight(brush: Brush, ghost_layer: GhostLayer, launch: game.Launch) {
  ghost_layer.show(brush, opacity: ghosts_in_flight)
  clouds.trail(brush, game.puzzle.weather, launch.flight.puffs_at(game.tick), game.tick)
  marks.dots(brush, game.puzzle.level.dots)
}

fn paint_result(brush: Brush, ghost_layer: GhostLayer, launch: game.Launch) {
  puffs = launch.flight.puffs_at(game.tick)
  ghost_layer.show(brush, opacity: ghosts_in_flight)
  clouds.trail(brush, game.puzzle.weather, puffs, game.tick)
  marks.judged_dots(brush, game.puzzle.level.dots, launch.attempt.landings)
  marks.strays(brush, launch.attempt.strays_among(puffs))
}
