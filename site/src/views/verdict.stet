// What an attempt scored, and what the visitors made of it.
import icons { Icon }
import ./loop_button { LoopButton }
import ./stars { Stars }
import ../rules/attempt { Attempt }
import ../rules/weather { Weather }
import ../state/game

table remark(stars: Size) -> Str {
  0    => "“What a curious cloud.”"
  1    => "“Is that cloud trying to say something?”"
  2    => "“Look, it’s a greeting!”"
  else => "“They wrote it just for us!”"
}

pub view Verdict(attempt: Attempt) {
  <section class="verdict">
    <Stars count={attempt.stars}/>
    <p class="remark">{remark(attempt.stars)}</p>
    <p class="sum">
      <span class="covered">"{attempt.score.covered} of {game.puzzle.level.dots.size} dots"</span>
      " − "
      <span class="strays">{attempt.score.strays.with_noun("stray puff", "stray puffs")}</span>
      " = "
      <strong>{attempt.points()}</strong>
    </p>
    <LoopButton
      is_offered={game.looping?.puffs != attempt.puffs}
      outcome="This one loops now."
      on.press={game.choose_landed_flight()}
    >
      <Icon name={icons.repeat}/>"Use this one"
    </LoopButton>
    if attempt.stars > 0 { <Onward/> }
  </section>
}

view Onward() {
  if Weather.all.get(Int(game.puzzle.weather) + 1) is some(next) {
    <button on.click={game.open(next.puzzle())}>
      "On to {next.title}"<Icon name={icons.arrow_right}/>
    </button>
  } else {
    <p>"That was the day’s last balloon. Try a greeting of your own!"</p>
  }
}
