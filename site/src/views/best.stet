// The best score so far, and the drawing that loops beside the sky and can be watched at full size.
import icons { Icon }
import ./loop_button { LoopButton }
import ./show { OwnShow }
import ./sky_loop { SkyLoop }
import ./stars { Stars }
import ../rules/attempt { Attempt, fly }
import ../state/game

pub view Best() {
  // Until there's a best in the first sky, its loop shows what the player is aiming for.
  live example = if game.puzzle.weather == :dawn {
    fly(game.puzzle.level, game.puzzle.level.answer)
  } else {
    none
  }

  <section class="best">
    if game.best is some(best) and game.looping is some(looping) {
      <Result best={best} looping={looping}/>
    } else if @example is some(example) {
      <h3>"Like this"</h3>
      <SkyLoop puzzle={game.puzzle} attempt={example}/>
    } else {
      <h3>"Your best"</h3>
      <p class="nothing-yet">"Your best attempt at this greeting will loop here."</p>
    }
  </section>
}

view Result(best: Attempt, looping: Attempt) {
  var is_watching = false

  <h3>
    <span class="points">"Your best: {best.points()} of {game.puzzle.level.dots.size}"</span>
    <Stars count={best.stars}/>
  </h3>
  <SkyLoop puzzle={game.puzzle} attempt={looping}/>
  <LoopButton
    key={game.puzzle.key()}
    is_offered={looping.puffs != best.puffs}
    outcome="Your best loops now."
    caption="Your choice: {looping.points()} of {game.puzzle.level.dots.size}"
    on.press={game.end_choice()}
  >
    "Use my best"
  </LoopButton>
  <div class="actions">
    <button id="watch" on.click={@is_watching = true}>
      <Icon name={icons.expand}/>"Watch and share"
    </button>
    <button disabled={game.is_flying} on.click={game.improve()}>
      <Icon name={icons.pencil}/>"Improve"
    </button>
  </div>
  if @is_watching {
    <OwnShow attempt={looping} key={looping.puffs} on.close={@is_watching = false}/>
  }
}
