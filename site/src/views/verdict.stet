// What an attempt scored, and what the visitors made of it.
import icons { Icon }
import ../rules/attempt { Attempt }
import ../rules/score { max_stars }
import ../rules/weather { Weather }
import ../state/game

table remark(stars: Size) -> Str {
  0    => "“What a curious cloud.”"
  1    => "“Is that cloud trying to say something?”"
  2    => "“Look, it’s a greeting!”"
  else => "“They wrote it just for us!”"
}

pub view Verdict(attempt: Attempt) {
  <section class="verdict">
    <Stars count={attempt.stars}/>
    <p class="remark">{remark(attempt.stars)}</p>
    <p class="sum">
      <span class="covered">"{attempt.score.covered} of {game.puzzle.level.dots.size} dots"</span>
      " − "
      <span class="strays">{attempt.score.strays.with_noun("stray puff", "stray puffs")}</span>
      " = "
      <strong>{attempt.points()}</strong>
    </p>
    <UseThisOne attempt={attempt}/>
    if attempt.stars > 0 { <Onward/> }
  </section>
}

view UseThisOne(attempt: Attempt) {
  var was_pressed = false

  // The button is about to go, so it hands the focus to what's likely to be wanted next.
  fn choose() {
    game.choose_landed_flight()
    @was_pressed = true
    Window.focus("watch")
  }

  if game.looping?.puffs != attempt.puffs {
    <button on.click={choose()}><Icon name={icons.repeat}/>"Use this one"</button>
  } else if @was_pressed {
    // This holds the button's place, or a double click would go on to the next sky.
    <p class="in-use">"This one loops now."</p>
  }
}

view Onward() {
  if Weather.all.get(Int(game.puzzle.weather) + 1) is some(next) {
    <button on.click={game.open(next.puzzle())}>
      "On to {next.title}"<Icon name={icons.arrow_right}/>
    </button>
  } else {
    <p>"That was the day’s last balloon. Try a greeting of your own!"</p>
  }
}

pub view Stars(count: Size) {
  <span class="stars" role="img" aria-label="{count} of {max_stars} stars">
    for i in 0..max_stars { <span class.earned={i < count}>"★"</span> }
  </span>
}
