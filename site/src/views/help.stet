// The rules, in the player's words.
import icons { Icon }
import widgets/dialog
import widgets/shortcuts
import ../rules/logbook { most_ghosts }
import ../state/keys

pub view Help() {
  var is_open = false

  <button class="ghost" on.click={@is_open = true}>
    <Icon name={icons.circle_question_mark}/><span class="words">"How to play"</span>
  </button>
  if @is_open {
    <dialog.Dialog class="help" aria-label="How to play" on.close={@is_open = false}>
      <h2 tabindex="-1" autofocus>"How to play"</h2>
      <p>
        "The cloud folk want to greet a passing balloon, but the wind stretches whatever they write. "
        "So write it crooked, and let the wind put it straight."
      </p>
      <ol>
        <li>
          <strong>"Draw upwind of the gold dots. "</strong>
          "The arrows show the currents, and the feather shows where a puff would go. "
          "Each puff costs one vapor."
        </li>
        <li>
          <strong>"Let the wind blow. "</strong>
          "When the balloon arrives, you gain a point for each dot that’s covered, "
          "and lose one for each puff that covers none."
        </li>
        <li>
          <strong>"Try again. "</strong>
          "The wind never changes, and your last {most_ghosts} drawings stay as ghosts. "
          "Every greeting can be written in full."
        </li>
      </ol>
      <p>
        "Your best flight loops beside the sky. It’s the one that you share, and that Improve brings "
        "back. " <strong>"Use this one"</strong> ", beside another flight’s score, loops that one "
        "instead, and " <strong>"Use my best"</strong> " goes back to your best."
      </p>
      <h3>"Keys"</h3>
      <p>
        "With the sky in focus, the arrow keys move the pen, which is a blue ring. Hold Shift to draw."
      </p>
      <shortcuts.Sheet commands={keys.commands}/>
      <footer><button on.click={@is_open = false}>"Close"</button></footer>
    </dialog.Dialog>
  }
}
