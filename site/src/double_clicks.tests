// The second half of a double click or tap on a control neither draws nor erases.
import test_tabs { BoundingBox, BrowserTab, css, wait }
import ./rules/fixtures { spots }
import ./player { canvas, draw_stem, open_game, open_sky, vapor }
import ./stored { Logged, drawing_text, one_good_puff, store_drawing, store_journal }
import ./stored { stored_drawing }

with test_tabs

fn double_click(tab: BrowserTab, target: Str, gap: Duration) {
  tab.click(target)
  wait(gap)
  tab.pointer_down()
  tab.pointer_up()
}

test "a double click on a row of Your greetings leaves its drawing alone" {
  set_time_limit(2m)
  tab = open_game("/?sky=noon&greeting=BOB")
  tab.resize(1280, 900)
  draw_stem(tab)
  for gap in [60ms, 150ms, 300ms] {
    open_sky(tab, "First Light")
    tab.click("Your greetings")
    wait(1s)
    double_click(tab, "BOB in Thermal", gap)
    expect vapor(tab) == "Vapor 207 of 230"
  }

  tab.reload()
  expect vapor(tab) == "Vapor 207 of 230"
}

test "a double click on Play opens a blank sky" {
  tab = open_game()
  tab.resize(1280, 900)
  tab.click("Write your own")
  tab.type("A name or a short greeting", "ANNA")
  wait(1s)
  double_click(tab, "Play in Thermal", 150ms)
  expect vapor(tab) == "Vapor 230 of 230"
}

type Hand = mouse | finger

// The place is in the window's pixels, and the press goes to whatever is there.
fn press_at(tab: BrowserTab, hand: Hand, x: F64, y: F64) {
  front = if tab.count(css("dialog")) > 0 { css("dialog") } else { css("html") }
  box = tab.bounding_box(front)
  match hand {
    :mouse => {
      tab.point_at(front, x - box.x, y - box.y)
      tab.pointer_down()
      tab.pointer_up()
    }
    :finger => {
      tab.finger_down(front, x - box.x, y - box.y)
      tab.finger_up()
    }
  }
}

fn middle(box: BoundingBox) -> (F64, F64) { (box.x + box.width / 2.0, box.y + box.height / 2.0) }

test "a double tap on Try it yourself draws nothing, and quick taps on the sky leave a puff each" {
  tab = open_game("/?sky=dawn&greeting=HI&cloud=x3-7c5t6g7r5ma5", has_touch: true)
  tab.resize(844, 390)
  (x, y) = middle(tab.bounding_box("Try it yourself"))
  tab.tap("Try it yourself")
  wait(150ms)
  press_at(tab, :finger, x, y)
  expect vapor(tab) == "Vapor 130 of 130"

  for pause in [1s, 150ms] {
    wait(pause)
    tab.tap(canvas)
  }

  expect vapor(tab) == "Vapor 128 of 130"
}

// The runtime goes by the browser's count of clicks, which only `double_click` raises.
fn double_press_dialog(tab: BrowserTab, hand: Hand, x: F64, y: F64) {
  match hand {
    :mouse => {
      box = tab.bounding_box(css("dialog"))
      tab.point_at(css("dialog"), x - box.x, y - box.y)
      tab.double_click(css("dialog"))
    }
    :finger => {
      press_at(tab, :finger, x, y)
      wait(150ms)
      press_at(tab, :finger, x + 8.0, y)
    }
  }
}

fn open_afresh(tab: BrowserTab, opener: Str) {
  tab.visit("/")
  tab.click(opener)
  wait(600ms)
}

const one_puff = spots([(5, 5)])

// Every way to close a dialog by a press is tried: each of its buttons, and outside it.
test "whatever is behind a dialog, a double press that closes it changes no drawing" {
  set_time_limit(5m)
  (hand, width, height) =
    each((Hand.mouse, 1280, 900), (Hand.finger, 390, 800), (Hand.finger, 844, 390))

  puzzles = ["dawn:HI", "dawn:A", "dawn:B", "dawn:C"]
  tab = open_game(has_touch: hand == :finger)
  tab.resize(width, height)
  store_journal(tab, [Logged { best: one_good_puff }])
  for puzzle in puzzles { store_drawing(tab, one_puff, puzzle: puzzle) }

  behind = [middle(tab.bounding_box("Clear")), (20.0, tab.bounding_box(canvas).y + 20.0)]
  for opener in ["Watch and share", "How to play", "Write your own", "Your greetings"] {
    open_afresh(tab, opener)
    buttons = tab.bounding_boxes(css("dialog button")).map(middle).filter(at => at.1 < F64(height))
    for (x, y) in behind + buttons {
      open_afresh(tab, opener)
      double_press_dialog(tab, hand, x, y)
      expect vapor(tab) == "Vapor 129 of 130"
    }
  }

  expect puzzles.all(it => stored_drawing(tab, puzzle: it) == drawing_text(one_puff))
}

test "just a press within half a second and 40 pixels of one off the sky is dropped, with either tool" {
  set_time_limit(3m)
  tab = open_game()

  // This is in the sky, and outside the dialog.
  (x, y) = (80.0, 300.0)
  for (gap, slip, is_dropped) in [(450ms, 39.0, true), (550ms, 0.0, false), (0ms, 41.0, false)] {
    for tool in ["Draw", "Erase"] {
      wait(1s)
      tab.click("Draw")
      press_at(tab, :mouse, x + slip, y)
      tab.click(tool)
      before = vapor(tab)
      tab.click("How to play")
      wait(1s)
      press_at(tab, :mouse, x, y)
      wait(gap)
      press_at(tab, :mouse, x + slip, y)
      expect tab.count(css("dialog")) == 0 and (vapor(tab) == before) == is_dropped
    }
  }
}
