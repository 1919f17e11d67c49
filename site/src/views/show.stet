// A looping animation at full size: the player's own, or one that a friend has sent.
import icons { Icon }
import widgets/dialog
import widgets/toasts
import ./sky_loop { SkyLoop }
import ../rules/attempt { Attempt }
import ../state/game
import ../state/links

view Show(title: Str, attempt: Attempt, on.close, children: view()) {
  <dialog.Dialog class="show" aria-label={title} on.close={on.close()}>
    <SkyLoop puzzle={game.puzzle} attempt={attempt} was_asked_for={true}/>
    <footer><h2>{title}</h2>children()</footer>
  </dialog.Dialog>
}

pub view OwnShow(attempt: Attempt, on.close) {
  var link = links.link_to(attempt)

  fn copy_link() {
    if await Clipboard.write(@link) {
      toasts.show("Link copied. It plays your greeting for whoever opens it.", kind: :success)
    } else {
      toasts.show("This browser wouldn’t copy it. Copy it from the box.", kind: :warning)
    }
  }

  <Show
    title="{game.puzzle.level.greeting}, written in wind"
    attempt={attempt}
    on.close={on.close()}
  >
    <input readonly aria-label="Link to this animation" value={@link}/>
    <button class="primary" autofocus on.click={await copy_link()}>
      <Icon name={icons.link}/>"Copy link"
    </button>
    <button on.click={on.close()}>"Close"</button>
  </Show>
}

pub view Postcard() {
  attempt = links.received else return

  <Show
    title="Someone wrote this in the wind for you"
    attempt={attempt}
    on.close={links.put_away()}
  >
    <span class="muted">"They scored {attempt.points()} of {game.puzzle.level.dots.size}."</span>
    <button class="primary" on.click={links.put_away()}>"Try it yourself"</button>
  </Show>
}
