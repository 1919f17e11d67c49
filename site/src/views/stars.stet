// A row of stars, of which so many have been earned.
import ../rules/score { max_stars }

pub view Stars(count: Size) {
  <span class="stars" role="img" aria-label="{count} of {max_stars} stars">
    for i in 0..max_stars { <span class.earned={i < count}>"★"</span> }
  </span>
}
