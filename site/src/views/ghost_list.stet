// The scores of the attempts that haunt the sky, and how to read their marks.
import ../state/game

pub view GhostList() {
  if game.ghosts.is_empty() { return }

  <section class="ghosts">
    <h3>"Ghosts"</h3>
    <ol aria-label="Scores, newest first">
      for i, ghost in game.ghosts key i { <li>{ghost.points()}</li> }
    </ol>
    <ul class="legend">
      <li class="hit">"hit a dot"</li>
      <li class="stray">"strayed"</li>
      <li class="mist">"ended here"</li>
    </ul>
  </section>
}
