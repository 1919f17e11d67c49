// What there is to know about a sky before drawing in it.
import icons { Icon }
import ./stars { Stars }
import ../rules/score
import ../rules/weather { Weather }
import ../state/game
import ../state/hints

table advice(weather: Weather) -> Str {
  :dawn      => "Trace the dashes, and the wind will carry them to the gold dots. Find the rest with the feather, which shows where a puff will land."
  :morning   => "The air runs faster the higher you go. Lean your letters back into it."
  :noon      => "Warm air is rising in the middle. Whatever crosses it has to start low."
  :afternoon => "One great eddy gives the sky a quarter turn. Try tilting your head."
  :evening   => "Two eddies turn against each other, and pull down whatever comes between them."
  :sunset    => "The wind has gone round, and now blows from the right, over a dip and a rise."
  :dusk      => "The middle turns fastest, so the letters there have to start upside down."
  :night     => "Three eddies, and the last balloon of the day. Take it a letter at a time."
}

pub view Briefing() {
  (weather, level) = (game.puzzle.weather, game.puzzle.level)

  <section class="briefing">
    <header>
      <h2>"Write " <em>{level.greeting}</em></h2>
      if level.greeting != weather.greeting {
        <button class="link" on.click={game.open(weather.puzzle())}>
          "Back to {weather.greeting}"
        </button>
      }
    </header>
    <p>{advice(weather)}</p>
    if weather.sight < 100 {
      <p>"Here the feather shows only {weather.sight}% of the flight."</p>
    }
    if not hints.extras.is_empty() { <p>"Add one more puff in each pink ring."</p> }
    if game.is_drawing and not game.crossed_dots.is_empty() {
      <p class="missed">
        "Red crosses mark what your last flight missed: "
        "{game.crossed_dots.size.with_noun("dot", "dots")}."
      </p>
    }
    <ul class="goals" aria-label="Points for each star">
      for i, points in score.star_points(level.dots.size) key i {
        <li><Stars count={i + 1}/>" {points}"</li>
      }
    </ul>
    <HintButton/>
  </section>
}

view HintButton() {
  <button disabled={not hints.can_ask or not game.is_drawing} on.click={hints.ask()}>
    <Icon name={icons.lightbulb}/>
    if hints.are_all_shown {
      "Every letter is shown"
    } else if hints.can_ask {
      "Show where a letter starts"
    } else {
      "Your next flight earns a hint"
    }
  </button>
}
