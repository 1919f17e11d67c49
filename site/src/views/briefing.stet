// What there is to know about a sky before drawing in it.
import ./verdict { Stars }
import ../rules/score
import ../rules/weather { Weather }
import ../state/game

table advice(weather: Weather) -> Str {
  :dawn      => "Draw upwind of the gold dots, so that your cloud is on them when the balloon arrives."
  :morning   => "The air runs faster the higher you go. Lean your letters back into it."
  :noon      => "Warm air is rising in the middle. Whatever crosses it has to start low."
  :afternoon => "One great eddy gives the sky a quarter turn. Try tilting your head."
  :evening   => "Two eddies turn against each other, and pull down whatever comes between them."
  :sunset    => "The wind has gone round, and now blows from the right, over a dip and a rise."
  :dusk      => "The middle turns fastest, so the letters there have to start upside down."
  :night     => "Three eddies, and the last balloon of the day. Take it a letter at a time."
}

pub view Briefing() {
  level = game.puzzle.level

  <section class="briefing">
    <h2>"Write " <em>{level.greeting}</em></h2>
    <p>{advice(game.puzzle.weather)}</p>
    <ul class="goals" aria-label="Points for each star">
      for i, points in score.star_points(level.dots.size) key i {
        <li><Stars count={i + 1}/>" {points}"</li>
      }
    </ul>
  </section>
}
