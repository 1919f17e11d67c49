// Counts up to the announced tick. Afterward, it can be dragged to go over the flight again.
import ../state/game

pub view Clock() {
  live tick = game.tick.floor().to_int_clamped()

  <div class="clock">
    <span class="now">"Tick {@tick}"</span>
    <input
      type="range"
      aria-label="Rewind the flight"
      key={game.arrival}
      min="0"
      max={game.arrival}
      disabled={not game.has_landed}
      value={@tick}
      on.input={game.rewind_to(value)}
    />
    <span class="arrival">"Balloon arrives at tick {game.arrival}"</span>
  </div>
}
