// A drawing's flight, played over and over with nothing in the sky but the weather.
import browser
import ../paint/balloon
import ../paint/brush { Brush }
import ../paint/clouds
import ../paint/folk { Mood }
import ../paint/scenery
import ../rules/attempt { Attempt }
import ../rules/flight { Flight }
import ../rules/reel { Frame }
import ../rules/weather { Puzzle }
import ../state/motion

// A loop that `was_asked_for` plays even for someone who prefers less motion.
pub view SkyLoop(puzzle: Puzzle, attempt: Attempt, was_asked_for: Bool = false) {
  live flight = Flight(puzzle.level.forecast, attempt.puffs)

  fn paint(brush: Brush, frame: Frame, seconds: F64) {
    weather = puzzle.weather
    mood: Mood = if frame.is_held { folk.mood_for(attempt.stars) } else { :breathless }
    progress = frame.tick / F64(weather.arrival)
    scenery.backdrop(brush, weather)
    brush.context.global_alpha = frame.opacity
    clouds.trail(brush, weather, @flight.puffs_at(frame.tick), frame.tick)
    balloon.paint(brush, progress, seconds, is_waving: mood == :delighted)
    brush.context.global_alpha = 1
    scenery.cloud_bank(brush, weather, seconds)
    folk.paint(brush, weather, mood, seconds)
  }

  fn animate(canvas: HTMLCanvasElement) {
    start = await Window.next_frame()
    loop {
      now = await Window.next_frame()
      frame = if was_asked_for or not motion.is_reduced() {
        reel.frame_at((now - start) / 1000.0, puzzle.weather.arrival)
      } else {
        reel.still(puzzle.weather.arrival)
      }

      if Brush.for_canvas(canvas) is some(brush) { paint(brush, frame, motion.idle_seconds(now)) }
    }
  }

  <canvas
    width="1000"
    height="600"
    role="img"
    aria-label="The wind blows a cloud toward the greeting {puzzle.level.greeting}, over and over"
    on.mount={await animate(element)}
  ></canvas>
}
