// The controls under the sky.
import icons { Icon }
import ../state/easel
import ../state/game
import ../state/pointer

pub view Toolbar() {
  <div class="toolbar">
    <Tools/>
    <Vapor left={easel.draft.vapor_left()} total={easel.draft.vapor}/>
    if game.has_landed {
      <button class="touch-up" on.click={game.back_to_drawing()}>
        <Icon name={icons.pencil}/>"Touch up"
      </button>
    }
    // One button serves every phase, so that it keeps the focus from launch to landing.
    <button
      class="primary go"
      aria-disabled={game.is_flying}
      disabled={easel.draft.puffs.is_empty()}
      on.click={if game.has_landed { game.try_again() } else { game.release() }}
    >
      match game.phase {
        :drawing => { <Icon name={icons.wind}/>"Let the wind blow" }
        :flying(_) => "Here they come…"
        :landed(_) => { <Icon name={icons.rotate_ccw}/>"Try again" }
      }
    </button>
  </div>
}

view Tools() {
  <fieldset class="tools" aria-label="Tools" disabled={not game.is_drawing}>
    <div class="segmented">
      <button aria-pressed={pointer.tool == :pen} on.click={pointer.choose(:pen)}>
        <Icon name={icons.brush}/><span class="words">"Draw"</span>
      </button>
      <button aria-pressed={pointer.tool == :eraser} on.click={pointer.choose(:eraser)}>
        <Icon name={icons.eraser}/><span class="words">"Erase"</span>
      </button>
    </div>
    <button class="ghost" disabled={not easel.can_undo} on.click={easel.undo_stroke()}>
      <Icon name={icons.undo_2}/><span class="words">"Undo"</span>
    </button>
    <button class="ghost" disabled={easel.draft.puffs.is_empty()} on.click={easel.clear()}>
      <Icon name={icons.trash_2}/><span class="words">"Clear"</span>
    </button>
  </fieldset>
}

view Vapor(left: Int, total: Int) {
  <label class="vapor" class.spent={left == 0}>
    <span>
      if left == 0 { "Out of vapor" } else { "Vapor {left} of {total}" }
    </span>
    <progress value={left} max={total}></progress>
  </label>
}
