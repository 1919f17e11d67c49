// What a player does and sees, in the sky's own pixels.
import test_tabs { BrowserTab, TestColor, css, open_tab, wait }

pub const canvas = css("#sky")

// Every frame has to be painted, so tests take few of them.
pub fn open_game(address: Str = "/") -> BrowserTab {
  tab = open_tab(address)
  tab.set_frame_rate(4)
  tab
}

pub fn color(tab: BrowserTab, x: F64, y: F64, on: Str = canvas) -> TestColor {
  wait(250ms)
  scale = tab.bounding_box(on).width / 1000.0
  tab.color_at(on, x * scale, y * scale)
}

pub fn is_gold(seen: TestColor) -> Bool { seen.r > 235 and 190 < seen.g < 230 and seen.b < 130 }
