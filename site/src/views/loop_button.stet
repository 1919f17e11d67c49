// Use this one, or Use my best: a button that picks the drawing to loop, and goes once that loops.

// `outcome` is the line that takes the button's place. A `caption` stands beside the button.
pub view LoopButton(
  is_offered: Bool,
  outcome: Str,
  caption: Str? = none,
  on.press,
  children: view(),
) {
  var was_pressed = false

  // The button is about to go, so it hands the focus to what's likely to be wanted next.
  fn press() {
    on.press()
    @was_pressed = true
    Window.focus("watch")
  }

  if is_offered and caption is some(text) {
    <div class="choice">
      <p class="chosen">{text}</p>
      <button on.click={press()}>children()</button>
    </div>
  } else if is_offered {
    <button on.click={press()}>children()</button>
  } else if @was_pressed {
    // This holds the button's place, or the next control would slide under a double click.
    <p class="in-use">{outcome}</p>
  }
}
