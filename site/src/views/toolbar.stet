// The controls under the sky.
import icons { Icon }
import ../state/easel

pub view Toolbar() {
  <div class="toolbar">
    <div class="segmented" role="group" aria-label="Tool">
      <button aria-pressed={easel.tool == :pen} on.click={easel.choose(:pen)}>
        <Icon name={icons.brush}/>"Draw"
      </button>
      <button aria-pressed={easel.tool == :eraser} on.click={easel.choose(:eraser)}>
        <Icon name={icons.eraser}/>"Erase"
      </button>
    </div>
    <button class="ghost" disabled={not easel.can_undo} on.click={easel.undo_stroke()}>
      <Icon name={icons.undo_2}/>"Undo"
    </button>
    <button class="ghost" disabled={easel.draft.puffs.is_empty()} on.click={easel.clear()}>
      <Icon name={icons.trash_2}/>"Clear"
    </button>
    <Vapor left={easel.draft.vapor_left()} total={easel.draft.vapor}/>
  </div>
}

view Vapor(left: Int, total: Int) {
  <label class="vapor" class.spent={left == 0}>
    <span>
      if left == 0 { "Out of vapor" } else { "Vapor {left} of {total}" }
    </span>
    <progress value={left} max={total}></progress>
  </label>
}
