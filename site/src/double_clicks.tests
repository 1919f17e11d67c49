// The second half of a double click or tap on a control neither draws nor erases.
import test_tabs { BrowserTab, wait }
import ./player { canvas, draw_stem, on_screen, open_game, open_sky, vapor }

with test_tabs

fn double_click(tab: BrowserTab, target: Str, gap: Duration) {
  tab.click(target)
  wait(gap)
  tab.pointer_down()
  tab.pointer_up()
}

test "a double click on a row of Your greetings leaves its drawing alone" {
  set_time_limit(2m)
  tab = open_game("/?sky=noon&greeting=BOB")
  tab.resize(1280, 900)
  draw_stem(tab)
  for gap in [60ms, 150ms, 300ms] {
    open_sky(tab, "First Light")
    tab.click("Your greetings")
    wait(1s)
    double_click(tab, "BOB in Thermal", gap)
    expect vapor(tab) == "Vapor 207 of 230"
  }

  tab.reload()
  expect vapor(tab) == "Vapor 207 of 230"
}

test "a double click on Play opens a blank sky" {
  tab = open_game()
  tab.resize(1280, 900)
  tab.click("Write your own")
  tab.type("A name or a short greeting", "ANNA")
  wait(1s)
  double_click(tab, "Play in Thermal", 150ms)
  expect vapor(tab) == "Vapor 230 of 230"
}

fn tap_sky(tab: BrowserTab, x: F64, y: F64) {
  tab.finger_down(canvas, x, y)
  tab.finger_up()
}

test "a double tap on Try it yourself draws nothing, and quick taps on the sky leave a puff each" {
  tab = open_game("/?sky=dawn&greeting=HI&cloud=x3-7c5t6g7r5ma5", has_touch: true)
  tab.resize(844, 390)
  (button, sky) = (tab.bounding_box("Try it yourself"), tab.bounding_box(canvas))
  tab.tap("Try it yourself")
  wait(150ms)
  tap_sky(tab, button.x + button.width / 2.0 - sky.x, button.y + button.height / 2.0 - sky.y)
  expect vapor(tab) == "Vapor 130 of 130"

  for pause in [1s, 150ms] {
    wait(pause)
    tap_sky(tab, on_screen(tab, 500.0), on_screen(tab, 300.0))
  }

  expect vapor(tab) == "Vapor 128 of 130"
}
