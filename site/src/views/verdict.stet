// What an attempt scored, and what the visitors made of it.
import ../rules/score { Score, max_stars }

table remark(stars: Size) -> Str {
  0    => "“What a curious cloud.”"
  1    => "“Is that cloud trying to say something?”"
  2    => "“Look, it’s a greeting!”"
  else => "“They wrote it just for us!”"
}

pub view Verdict(earned: Score, dots: Size) {
  stars = score.stars(earned.points(), dots)

  <div class="verdict">
    <p class="remark"><Stars count={stars}/>{remark(stars)}</p>
    <p class="sum">
      <span class="covered">"{earned.covered} of {dots} dots"</span>
      " − "
      <span class="strays">{earned.strays.with_noun("stray puff", "stray puffs")}</span>
      " = "
      <strong>{earned.points()}</strong>
    </p>
  </div>
}

pub view Stars(count: Size) {
  <span class="stars" role="img" aria-label="{count} of {max_stars} stars">
    for i in 0..max_stars { <span class.earned={i < count}>"★"</span> }
  </span>
}
