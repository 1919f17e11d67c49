// The best score so far, and the drawing that loops beside the sky and can be watched at full size.
import icons { Icon }
import ./show { OwnShow }
import ./sky_loop { SkyLoop }
import ./verdict { Stars }
import ../rules/attempt { Attempt, fly }
import ../state/game

pub view Best() {
  // Until there's a best in the first sky, its loop shows what the player is aiming for.
  live example = if game.puzzle.weather == :dawn {
    fly(game.puzzle.level, game.puzzle.level.answer)
  } else {
    none
  }

  <section class="best">
    if game.best is some(best) and game.looping is some(looping) {
      <Result best={best} looping={looping}/>
    } else if @example is some(example) {
      <h3>"Like this"</h3>
      <SkyLoop puzzle={game.puzzle} attempt={example}/>
    } else {
      <h3>"Your best"</h3>
      <p class="nothing-yet">"Your best attempt at this greeting will loop here."</p>
    }
  </section>
}

view Result(best: Attempt, looping: Attempt) {
  var is_watching = false

  <h3>
    <span class="points">"Your best: {best.points()} of {game.puzzle.level.dots.size}"</span>
    <Stars count={best.stars}/>
  </h3>
  <SkyLoop puzzle={game.puzzle} attempt={looping}/>
  <UseMyBest best={best} looping={looping} key={game.puzzle.key()}/>
  <div class="actions">
    <button id="watch" on.click={@is_watching = true}>
      <Icon name={icons.expand}/>"Watch and share"
    </button>
    <button disabled={game.is_flying} on.click={game.improve()}>
      <Icon name={icons.pencil}/>"Improve"
    </button>
  </div>
  if @is_watching {
    <OwnShow attempt={looping} key={looping.puffs} on.close={@is_watching = false}/>
  }
}

view UseMyBest(best: Attempt, looping: Attempt) {
  var was_pressed = false

  // The button is about to go, so it hands the focus on, as Use this one does.
  fn end_choice() {
    game.end_choice()
    @was_pressed = true
    Window.focus("watch")
  }

  if looping.puffs != best.puffs {
    <div class="choice">
      <p class="chosen">"Your choice: {looping.points()} of {game.puzzle.level.dots.size}"</p>
      <button on.click={end_choice()}>"Use my best"</button>
    </div>
  } else if @was_pressed {
    // This holds the button's place, so that Improve doesn't slide under the pointer.
    <p class="in-use">"Your best loops now."</p>
  }
}
