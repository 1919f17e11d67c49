// Welcome, Written in Wind. The rules are in rules/, what changes is in state/, the markup is in
// views/, and what goes on a canvas is in paint/.
import widgets/tabs
import widgets/toasts
import ./state/game
import ./state/journal
import ./state/keys
import ./state/spares
import ./views/best { Best }
import ./views/briefing { Briefing }
import ./views/clock { Clock }
import ./views/ghost_list { GhostList }
import ./views/help { Help }
import ./views/own_greeting { OwnGreeting }
import ./views/show { Postcard }
import ./views/sky_tabs { SkyTabs }
import ./views/stage { Stage }
import ./views/toolbar { Toolbar }
import ./views/verdict { Verdict }
import ./views/your_greetings { YourGreetings }

// Nothing on the page can write over the saved journal, other than by logging a flight.
claim never uses Storage.set except [journal.record, Storage.set_file]

// The same goes for a best's spare. That's a file, and package.stet guards the other ways to it.
claim never uses spares.keep except [journal.record]

// A flight is logged as it lands, and by no control.
claim never uses journal.record except [game.land]

view Page() {
  <div class="page dark" on.keydown={keys.press(event)}>
    <header>
      <h1>"Welcome, " <em>"Written in Wind"</em></h1>
      <OwnGreeting/>
      <YourGreetings/>
      <Help/>
    </header>
    <SkyTabs/>
    <main><tabs.Panel id="skies"><Play/></tabs.Panel></main>
    <Postcard/>
    <toasts.ToastList/>
  </div>
}

view Play() {
  <div class="play">
    <div class="easel"><Stage/><Clock/><Toolbar/></div>
    <aside>
      <div aria-live="polite">
        if game.phase is :landed(launch) {
          <Verdict attempt={launch.attempt}/>
        } else {
          <Briefing/>
        }
      </div>
      <Best/>
      <GhostList/>
      <p class="turn-phone">"Turn your phone sideways for a bigger sky."</p>
    </aside>
  </div>
}
