// Only a flight changes a best or its spare.
import test_tabs { BrowserTab, wait }
import ./rules/journal
import ./player { best, blow, canvas, draw_hi, draw_stem, draw_strays, fly_afresh, open_game }
import ./player { open_sky }
import ./stored { journal_key, lose_journal, spare_key }

with test_tabs

fn best_without_the_journal(tab: BrowserTab) -> List<Text> {
  lose_journal(tab)
  tab.visit("/")
  best(tab)
}

test "a best still has its spare after Improve" {
  tab = open_game()
  draw_stem(tab)
  blow(tab)
  tab.click("Improve")
  expect best_without_the_journal(tab) == ["Your best: 10 of 41"]
}

// The journal's text, and the spare of First Light's best.
fn copies(tab: BrowserTab) -> (Text, Text) {
  text = tab.stored(:local, journal_key) else panic("the journal has gone")
  puffs = journal.read(text)?.logbook_at("dawn:HI").best else []
  file = tab.stored_file(spare_key(puffs))
  (text, file?.text() else panic("the spare has gone"))
}

fn expect_no_change(tab: BrowserTab, steps: fn()) {
  before = copies(tab)
  steps()
  expect copies(tab) == before
}

test "no control of a flight that has landed changes the best or its spare" {
  set_time_limit(3m)
  tab = open_game()
  draw_hi(tab)
  blow(tab)
  expect_no_change(tab, () => tab.type("Rewind the flight", "30"))
  for control in ["Touch up", "Try again", "On to Crosswind", "t", "r"] {
    expect_no_change(tab, () => {
      if control.size == 1 { tab.press_in(canvas, control) } else { tab.click(control) }
      open_sky(tab, "First Light")
      tab.click("Improve")
    })

    blow(tab)
  }

  expect best_without_the_journal(tab) == ["Your best: 41 of 41"]
}

test "choosing a worse flight, or ending the choice, doesn't change the best or its spare" {
  tab = open_game()
  fly_afresh(tab, draw_stem)
  fly_afresh(tab, draw_strays)
  for label in ["Use this one", "Use my best"] { expect_no_change(tab, () => tab.click(label)) }
  expect best_without_the_journal(tab) == ["Your best: 10 of 41"]
}

test "no other control changes the best or its spare" {
  set_time_limit(3m)
  tab = open_game()
  draw_stem(tab)
  blow(tab)
  expect_no_change(tab, () => {
    for label in ["Improve", "Show where a letter starts", "Clear", "Undo", "Erase", "Draw"] {
      tab.click(label)
    }

    for label in ["How to play", "Close", "Watch and share", "Close"] { tab.click(label) }
    for label in ["Watch and share", "Copy link"] { tab.click(label) }
    tab.press("escape")
    wait(10s)

    for label in ["Write your own", "Cancel", "Write your own"] { tab.click(label) }
    tab.type("A name or a short greeting", "BO")
    wait(1s)
    for label in ["Play in First Light", "Back to HI"] { tab.click(label) }
    tab.visit("/?sky=dawn&greeting=BO")
    draw_strays(tab)
    for label in ["Back to HI", "Your greetings", "Close", "Your greetings"] { tab.click(label) }
    for label in ["BO in First Light", "Back to HI"] { tab.click(label) }

    draw_strays(tab)
    for key in ["shift+left", "e", "shift+right", "d", "ctrl+z"] { tab.press_in(canvas, key) }

    // Leaving calls a flight off, whether for another sky or another page.
    tab.click("Let the wind blow")
    open_sky(tab, "Thermal")
    wait(5s)
    open_sky(tab, "First Light")
    tab.press_in(canvas, "w")
    tab.visit("/?sky=dawn&greeting=HI&cloud=x3-7c5t6g7r5ma5")
    tab.click("Try it yourself")
  })

  expect best_without_the_journal(tab) == ["Your best: 10 of 41"]
}
