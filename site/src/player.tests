// What a player does and sees, in the sky's own pixels.
import test_tabs { BrowserTab, TestColor, css, open_blank_tab, wait }

pub const canvas = css("#sky")

// Every frame has to be painted, so tests take few of them.
pub fn open_game(address: Str = "/", has_touch: Bool = false) -> BrowserTab {
  tab = open_blank_tab()
  if has_touch { tab.add_touch_screen() }
  tab.visit(address)
  tab.set_frame_rate(4)
  tab
}

pub fn color(tab: BrowserTab, x: F64, y: F64, on: Str = canvas) -> TestColor {
  wait(250ms)
  scale = tab.bounding_box(on).width / 1000.0
  tab.color_at(on, x * scale, y * scale)
}

pub fn is_gold(seen: TestColor) -> Bool { seen.r > 235 and 190 < seen.g < 230 and seen.b < 130 }

pub fn is_cloud(seen: TestColor) -> Bool { seen.r > 245 and seen.g > 245 and seen.b > 245 }

pub fn on_screen(tab: BrowserTab, length: F64) -> F64 {
  length * tab.bounding_box(canvas).width / 1000.0
}

pub fn move_to(tab: BrowserTab, x: Int, y: Int) {
  scale = on_screen(tab, 1.0)
  tab.point_at(canvas, F64(x) * scale, F64(y) * scale)
}

pub fn draw(tab: BrowserTab, points: [(Int, Int)]) {
  for i, point in points {
    move_to(tab, point.0, point.1)
    if i == 0 { tab.pointer_down() }
  }

  tab.pointer_up()
}

pub fn vapor(tab: BrowserTab) -> Text { tab.texts(css(".vapor span")).join("") }
