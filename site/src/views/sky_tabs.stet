// The row of skies, each with the stars that its own greeting has earned.
import widgets/tabs
import ./stars { Stars }
import ../rules/attempt { fly }
import ../rules/weather { Weather }
import ../state/game
import ../state/journal

pub view SkyTabs() {
  <tabs.Tabs
    id="skies"
    aria-label="Skies"
    items={Weather.all}
    selected={game.puzzle.weather}
    on.select={game.open(value.puzzle())}
  >
    view label(weather) { <SkyLabel weather={weather}/> }
  </tabs.Tabs>
}

view SkyLabel(weather: Weather) {
  live best = journal.logbook_with_spares(weather.puzzle()).best
  live stars = fly(weather.puzzle().level, @best)?.stars else 0

  <span class="name">{weather.title}</span>
  <Stars count={@stars}/>
}
