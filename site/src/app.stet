// Welcome, Written in Wind. The rules are in rules/, what changes is in state/, the markup is in
// views/, and what goes on a canvas is in paint/.
import widgets/tabs
import ./rules/weather { Weather }
import ./state/game
import ./views/clock { Clock }
import ./views/stage { Stage }
import ./views/toolbar { Toolbar }

view Page() {
  <div class="page dark">
    <header>
      <h1>"Welcome, " <em>"Written in Wind"</em></h1>
    </header>
    <tabs.Tabs
      id="skies"
      aria-label="Skies"
      items={Weather.all}
      selected={game.puzzle.weather}
      on.select={game.open(value.puzzle())}
    >
      view label(weather) { <span class="name">{weather.title}</span> }
    </tabs.Tabs>
    <main>
      <tabs.Panel id="skies">
        <div class="play">
          <div class="easel"><Stage/><Clock/><Toolbar/></div>
        </div>
      </tabs.Panel>
    </main>
  </div>
}
