// What an attempt scored, and what the visitors made of it.
import ../rules/attempt { Attempt }
import ../rules/score { max_stars }

table remark(stars: Size) -> Str {
  0    => "“What a curious cloud.”"
  1    => "“Is that cloud trying to say something?”"
  2    => "“Look, it’s a greeting!”"
  else => "“They wrote it just for us!”"
}

pub view Verdict(attempt: Attempt, dots: Size) {
  earned = attempt.score

  <div class="verdict">
    <p class="remark"><Stars count={attempt.stars}/>{remark(attempt.stars)}</p>
    <p class="sum">
      <span class="covered">"{earned.covered} of {dots} dots"</span>
      " − "
      <span class="strays">{earned.strays.with_noun("stray puff", "stray puffs")}</span>
      " = "
      <strong>{earned.points()}</strong>
    </p>
  </div>
}

pub view Stars(count: Size) {
  <span class="stars" role="img" aria-label="{count} of {max_stars} stars">
    for i in 0..max_stars { <span class.earned={i < count}>"★"</span> }
  </span>
}
