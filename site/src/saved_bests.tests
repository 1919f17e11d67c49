// A best outlasts damage, a full storage and other windows, in the journal or as a spare.
import test_tabs { BrowserTab, becomes_true, css, wait }
import ./rules/attempt { fly }
import ./rules/journal
import ./rules/weather { Weather }
import ./player { best, blow, draw_row, draw_stem, draw_strays, fly_afresh, ghosts, open_game }
import ./player { open_sky }
import ./stored { journal_key, lose_journal, old_spare_key, old_spare_text, one_good_puff }
import ./stored { open_with, spare_key }

with test_tabs

// First Light's best is sound, and covers two dots. Thermal's has a puff that's outside the sky.
const half_damaged =
  `{"logbooks":{"dawn:HI":{"best":[{"x":222,"y":220}]},"noon:HELLO":{"best":[{"x":-4,"y":9}]}}}`

// The warning about the spare goes by itself.
fn dismiss_warnings(tab: BrowserTab) {
  expect becomes_true(8s, () => not tab.has_text(css("body"), "spare copy"))
  tab.click("Dismiss")
}

test "a damaged logbook doesn't cost another sky its best" {
  tab = open_with(half_damaged)
  expect best(tab) == ["Your best: 2 of 41"]
  fly_afresh(tab, draw_strays)
  tab.reload()
  expect best(tab) == ["Your best: 2 of 41"]
  expect tab.stored(:local, "{journal_key}.replaced") == half_damaged

  open_sky(tab, "Thermal")
  expect best(tab).is_empty()
  fly_afresh(tab, draw_strays)
  expect best(tab) == ["Your best: -3 of 81"]
}

test "what can't be read at all is set aside, and not written over" {
  cut_short = half_damaged.first_bytes(60)
  tab = open_with(cut_short)
  fly_afresh(tab, draw_strays)
  expect best(tab) == ["Your best: -3 of 41"]
  expect tab.stored(:local, "{journal_key}.unread") == cut_short
}

test "a window that hasn't heard of a new best doesn't save over it" {
  tab = open_game()
  tab.store(:local, journal_key, half_damaged, is_heard: false)
  fly_afresh(tab, draw_strays)
  tab.reload()
  expect best(tab) == ["Your best: 2 of 41"]
}

test "a best that couldn't be saved is saved with the next flight" {
  tab = open_game()
  tab.set_storage_full(true)
  fly_afresh(tab, draw_stem)
  expect tab.has_text(css("body"), "Your changes couldn't be saved on this device.")
  dismiss_warnings(tab)
  tab.set_storage_full(false)
  fly_afresh(tab, draw_strays)
  tab.reload()
  expect best(tab) == ["Your best: 10 of 41"]
}

test "a greeting of your own has its own best" {
  tab = open_with(half_damaged)
  tab.visit("/?sky=dawn&greeting=BO")
  expect best(tab).is_empty()
  fly_afresh(tab, draw_strays)
  tab.reload()
  expect best(tab) == ["Your best: -3 of 55"]
  tab.click("Back to HI")
  expect best(tab) == ["Your best: 2 of 41"]
}

test "a best that couldn't be saved isn't dropped when another window saves" {
  set_time_limit(2m)
  (one, other) = (open_game(), open_game("/?sky=noon"))
  one.set_storage_full(true)
  fly_afresh(one, draw_stem)
  dismiss_warnings(one)
  one.set_storage_full(false)
  fly_afresh(other, draw_strays)
  fly_afresh(one, draw_strays)
  one.reload()
  other.reload()
  expect best(one) == ["Your best: 10 of 41"] and best(other) == ["Your best: -3 of 81"]
}

// The points of a sky's best, going by the saved journal and not by what a window shows.
fn saved_best(tab: BrowserTab, weather: Weather) -> Int? {
  saved = try journal.read(try tab.stored(:local, journal_key))
  fly(weather.puzzle().level, saved.logbook_at(weather.puzzle().key()).best)?.points()
}

test "once there's room, a flight saves the best of both windows, in one sky or in two" {
  set_time_limit(2m)
  (sky, theirs) = each((Weather.dawn, -1), (Weather.dawn, -4), (Weather.morning, -4))
  (one, other) = (open_game(), open_game("/?sky={sky.name}"))
  one.set_storage_full(true)
  fly_afresh(one, it => draw_row(it, 2))
  one.set_storage_full(false)
  fly_afresh(other, it => draw_row(it, -theirs))

  // The flight that saves it all is in neither window's sky.
  open_sky(one, "Thermal")
  fly_afresh(one, it => draw_row(it, 3))
  expected = if sky == :dawn { [max(-2, theirs), max(-2, theirs), -3] } else { [-2, theirs, -3] }
  expect [Weather.dawn, sky, Weather.noon].filter_map(flown => saved_best(one, flown)) == expected
}

test "saving goes on after a failure, even if the journal has been removed or spoiled meanwhile" {
  set_time_limit(2m)
  found: Text? = each(none, some("spoiled"))
  tab = open_with(half_damaged)
  tab.set_storage_full(true)
  fly_afresh(tab, it => draw_row(it, 2))
  tab.set_storage_full(false)
  tab.store(:local, journal_key, found)
  fly_afresh(tab, it => draw_row(it, 3))
  expect saved_best(tab, :dawn) == 2 and tab.stored(:local, "{journal_key}.unread") == found
}

// A browser writes its text storage to disk some seconds late, and a kill leaves the earlier text.
test "a best outlasts a browser that's killed just after the flight" {
  tab = open_game()
  fly_afresh(tab, draw_stem)
  tab.store(:local, journal_key, none, is_heard: false)
  tab.reload()
  expect best(tab) == ["Your best: 10 of 41"]
}

test "whatever becomes of the saved journal, a best is still there, and a worse flight leaves it" {
  set_time_limit(2m)
  tab = open_game()
  fly_afresh(tab, draw_stem)
  tab.click("Try again")
  sound = tab.stored(:local, journal_key) else panic("the flight was saved")
  for found in [
    // Another window saved at the same moment, with a lower best.
    half_damaged,
    sound.first_bytes(sound.size / 2),
    sound.replace(`"logbooks":{`, `"logbooks":{"dawn:HI":{},`),
    sound.replace(`"best"`, `"pest"`),
  ] {
    tab.store(:local, journal_key, found)
    expect best(tab) == ["Your best: 10 of 41"]
    fly_afresh(tab, it => draw_row(it, 1))
    tab.reload()
    expect best(tab) == ["Your best: 10 of 41"]
  }
}

test "a beaten spare is removed, and an earlier release's is read and left as it is" {
  set_time_limit(2m)
  (text, copied) = (old_spare_text(one_good_puff), spare_key(one_good_puff))
  tab = open_game()
  tab.store_file(old_spare_key, text.bytes)
  tab.reload()
  fly_afresh(tab, it => draw_row(it, 1))
  expect best(tab) == ["Your best: 2 of 41"] and tab.stored_file(copied) is not none

  fly_afresh(tab, draw_stem)
  expect tab.stored_file(copied) is none and tab.stored_file(old_spare_key)?.text() == text
  lose_journal(tab)
  tab.reload()
  expect best(tab) == ["Your best: 10 of 41"]
}

test "the player is told at each flight whose spare can't be kept, and at no other" {
  set_time_limit(2m)
  tab = open_game()
  for is_full in [false, true, true, false] {
    tab.set_storage_full(is_full)
    fly_afresh(tab, it => draw_row(it, 1))
    expect becomes_true(3s, () => tab.has_text(css("body"), "spare copy")) == is_full
    wait(10s)
  }
}

test "the game goes on if what was saved is damaged" {
  tab = open_with(`{"logbooks":{"dawn:HI":{"best":[{"x":-4,"y":9}]}}}`)
  draw_stem(tab)
  blow(tab)
  expect ghosts(tab) == ["10"]
}

test "the game goes on if nothing can be saved" {
  tab = open_game()
  tab.set_storage_full(true)
  draw_stem(tab)
  blow(tab)
  expect ghosts(tab) == ["10"]
}
