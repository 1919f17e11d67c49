// The way back to each greeting of the player's own.
import fields
import icons { Icon }
import worker
import extra/data_table { Query }
import widgets/dialog
import ./stars { Stars }
import ../rules/album { Standing }
import ../rules/weather { Puzzle, Weather }
import ../state/album as kept
import ../state/drafts
import ../state/game

data Row { key: Text, greeting: Text, weather: Weather }
Row is fields.Fields

pub view YourGreetings() {
  var is_open = false

  <button class="ghost" on.click={@is_open = true}>
    <Icon name={icons.book_open}/><span class="words">"Your greetings"</span>
  </button>
  if @is_open { <Album on.close={@is_open = false}/> }
}

// The table is a large download, which a first visit can do without.
lazy view Album(on.close) {
  var standings = Map<Text, Standing>()

  live saved = kept.saved()
  live rows = @saved
    .map(it => Row { key: it.entry.key(), greeting: it.entry.greeting, weather: it.entry.weather })
    .filter(row => @standings.get(row.key) != Standing.void)

  live columns = [
    data_table.column("greeting", "Greeting", sortable: false),
    data_table.column("weather", "Sky", sortable: false),
    data_table.column("best", "Best", sortable: false, has_data: false),
  ]

  live table =
    data_table.table(@rows, row => row.key, @columns, Query { page_size: max(@rows.size, 1) })

  // No score is saved, so each is worked out afresh. The rows can be chosen in the meantime.
  task score_rows {
    restart on @saved

    for one in copy @saved {
      standing = await worker.run(() => one.standing()) else none

      // Without a worker, the page does it, a row to each frame.
      if standing is none { _ = await Window.next_frame() }
      @standings[one.entry.key()] = standing else one.standing()
    }
  }

  fn play(row: Row) {
    game.open(Puzzle(row.weather, row.greeting) catch _ {
      @standings[row.key] = :void
      return
    })

    on.close()
  }

  <dialog.Dialog class="album" aria-label="Your greetings" on.close={on.close()}>
    <h2>"Your greetings"</h2>
    if drafts.are_refused {
      <p class="warning">
        "This browser wouldn’t read all that it has kept, so some may be missing."
      </p>
    }
    if not @rows.is_empty() {
      <data_table.Table table={@table} label="Your greetings" cards={false} class="rows">
        view cell(row, field) {
          match field {
            "greeting" => <button
              class="plain row-link"
              autofocus={@rows.first() == row}
              aria-label="{row.greeting} in {row.weather.title}"
              on.click={play(row)}
            >
              {row.greeting}
            </button>
            "weather" => "{row.weather.title}"
            else => <Result standing={@standings.get(row.key)}/>
          }
        }
      </data_table.Table>
    } else if drafts.have_loaded or drafts.are_refused {
      <p>
        "None yet. Choose Write your own, pick a sky and start drawing, and it’ll be listed here."
      </p>
    } else {
      <p>"Looking…"</p>
    }
    <footer><button on.click={on.close()}>"Close"</button></footer>
  </dialog.Dialog>
}

view Result(standing: Standing?) {
  match standing {
    some(:best(points, dots, stars)) => {
      <span class="points">"{points} of {dots}"</span>" "<Stars count={stars}/>
    }
    some(:not_flown) => <span class="muted">"Not flown yet"</span>
    else => <span class="muted">"Scoring…"</span>
  }
}
