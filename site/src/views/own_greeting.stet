// Lets the player choose the words. They're traced back through every sky, to see where they fit.
import browser
import icons { Icon }
import worker
import widgets/dialog
import ./refusals
import ../paint/balloon
import ../paint/brush { Brush }
import ../paint/scenery
import ../rules/level { Refusal }
import ../rules/lettering
import ../rules/weather { Puzzle, Weather }
import ../state/game

// This is about twice the width that it's shown at, so that it's sharp on a phone.
const picture_width = 320

type Finding = tracing | fits(Puzzle) | refused(Refusal)

fn check(weather: Weather, greeting: Str) -> Finding {
  :fits(Puzzle(weather, greeting) catch refusal { return :refused(refusal) })
}

pub view OwnGreeting() {
  var is_open = false

  <button class="ghost" on.click={@is_open = true}>
    <Icon name={icons.feather}/><span class="words">"Write your own"</span>
  </button>
  if @is_open { <Chooser on.close={@is_open = false}/> }
}

view Chooser(on.close) {
  var typed = ""
  live greeting = lettering.tidy(@typed)

  fn play(puzzle: Puzzle) {
    game.open(puzzle)
    on.close()
  }

  <dialog.Dialog class="own" aria-label="Write your own" on.close={on.close()}>
    <h2>"Write your own"</h2>
    <label>
      "A name or a short greeting"
      <input autofocus autocomplete="off" value={edit @typed}/>
    </label>
    <p class="muted">
      "Up to {lettering.most_characters} characters. "
      "It’s traced backward through each wind, to see where it can be written."
    </p>
    <ul>
      for weather in Weather.all {
        <SkyChoice weather={weather} greeting={@greeting} on.choose={play(value)}/>
      }
    </ul>
    <footer><button on.click={on.close()}>"Cancel"</button></footer>
  </dialog.Dialog>
}

view SkyChoice(weather: Weather, greeting: Str, on.choose: Puzzle) {
  var finding = Finding.tracing

  // Tracing takes long enough to make typing stutter. So it waits for a pause, and a worker does it
  // if there is one.
  task trace_greeting {
    restart on greeting

    @finding = :tracing
    if greeting.is_empty() {
      @finding = :refused(:misprint(:blank))
      return
    }

    await sleep(300ms)
    (sky, words) = (weather, Text(greeting))
    @finding = await worker.run(() => check(sky, words)) else check(sky, words)
  }

  <li>
    <div class="picture">
      if @finding is :fits(puzzle) { <Picture puzzle={puzzle} key={puzzle.key()}/> }
    </div>
    <strong>{weather.title}</strong>
    match @finding {
      :tracing => <span class="finding refused">"Tracing…"</span>
      :fits(puzzle) => {
        <span class="finding">
          "Needs {puzzle.level.answer.size} of {puzzle.level.forecast.vapor} vapor"
        </span>
        <button class="small" aria-label="Play in {weather.title}" on.click={on.choose(puzzle)}>
          "Play"
        </button>
      }
      :refused(refusal) => <span class="finding refused">{refusals.explain(refusal)}</span>
    }
  </li>
}

// How the greeting will stand in the sky when the balloon arrives.
view Picture(puzzle: Puzzle) {
  fn paint(canvas: HTMLCanvasElement) {
    brush = Brush.sized(canvas, picture_width) else return
    scenery.backdrop(brush, puzzle.weather)
    brush.discs(puzzle.level.dots, 12.0, "white")
    balloon.paint(brush, 1.0, 0.0, is_waving: false)
    scenery.cloud_bank(brush, puzzle.weather, 0.0)
  }

  <canvas
    role="img"
    aria-label={puzzle.level.lines.join(" above ")}
    on.mount={paint(element)}
  ></canvas>
}
