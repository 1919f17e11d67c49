// What the game keeps in a browser, and under which keys. This is spelled out apart from the code
// that saves it, so that the tests notice if old saves would no longer be read.
import json { Json }
import test_tabs { BrowserTab }
import ./player { open_game }
import ./rules/sky { Spot }
import ./rules/spare

const first_puzzle = "dawn:HI"

// In the first puzzle, this covers two dots.
pub const one_good_puff: List<Spot> = [Spot { x: 222, y: 220 }]

pub const journal_key = "written-in-wind"

// One puzzle's logbook. The parts that a test doesn't give are left out of the text.
pub data Logged {
  puzzle: Text = first_puzzle,
  best: List<Spot>? = none,
  recent: List<List<Spot>>? = none,
  flights: Int? = none,
}

Logged is Json { skip puzzle }

pub fn journal_text(logbooks: [Logged]) -> Text {
  json.fill(`{"logbooks": ?}`, Map.of(logbooks, logged => (logged.puzzle, logged)))
}

// A page that's open hears of this as it would of another window's save.
pub fn store_journal(tab: BrowserTab, logbooks: [Logged]) {
  tab.store(:local, journal_key, journal_text(logbooks))
}

pub fn lose_journal(tab: BrowserTab) { tab.store(:local, journal_key, none) }

// Opens the game in a browser that has this text for its journal.
pub fn open_with(journal: Str) -> BrowserTab {
  tab = open_game()
  tab.store(:local, journal_key, journal)
  tab.reload()
  tab
}

pub fn drawing_key(puzzle: Str = first_puzzle) -> Text { "{journal_key}.drafts/{puzzle}" }

pub fn drawing_text(puffs: List<Spot>) -> Text { json.fill(`{"puffs": ?}`, puffs) }

pub fn store_drawing(tab: BrowserTab, puffs: List<Spot>, puzzle: Str = first_puzzle) {
  tab.store_file(drawing_key(puzzle), drawing_text(puffs).bytes)
}

pub fn stored_drawing(tab: BrowserTab, puzzle: Str = first_puzzle) -> Text? {
  tab.stored_file(drawing_key(puzzle))?.text()
}

pub const choice_key = "{journal_key}.choices/{first_puzzle}"

pub fn choice_text(puffs: List<Spot>, high_score: Int) -> Text {
  json.fill(`{"puffs": ?, "high_score": ?}`, puffs, high_score)
}

pub fn spare_key(best: [Spot]) -> Text { "{journal_key}.bests/{spare.key_of(first_puzzle, best)}" }

// Earlier releases kept a spare under its puzzle's key alone.
pub const old_spare_key = "{journal_key}.bests/{first_puzzle}"

pub fn old_spare_text(best: List<Spot>) -> Text { json.fill(`{"best": ?}`, best) }

test "a journal is spelled as the first release saved it" {
  expect journal_text([Logged { best: one_good_puff }, Logged { puzzle: "noon:BO", flights: 2 }])
    == `{"logbooks":{"dawn:HI":{"best":[{"x":222,"y":220}]},"noon:BO":{"flights":2}}}`
}
