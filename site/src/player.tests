// What a player does and sees, in the sky's own pixels.
import test_tabs { BrowserTab, TestColor, becomes_true, css, open_blank_tab, wait }
import ./rules/level { Level }
import ./rules/vector { Vector }

pub const canvas = css("#sky")
pub const torn = "That link has been torn by the wind, and can’t be read."

// Every frame has to be painted, so tests take few of them.
pub fn open_game(address: Str = "/", has_touch: Bool = false) -> BrowserTab {
  tab = open_blank_tab()
  if has_touch { tab.add_touch_screen() }
  tab.visit(address)
  tab.set_frame_rate(4)
  tab
}

pub fn color(tab: BrowserTab, x: F64, y: F64, on: Str = canvas) -> TestColor {
  wait(250ms)
  scale = tab.bounding_box(on).width / 1000.0
  tab.color_at(on, x * scale, y * scale)
}

// These are all from the same frame.
pub fn colors(tab: BrowserTab, places: [Vector]) -> List<TestColor> {
  wait(250ms)
  scale = on_screen(tab, 1.0)
  places.map(at => tab.color_at(canvas, at.x * scale, at.y * scale))
}

pub fn is_gold(seen: TestColor) -> Bool { seen.r > 235 and 190 < seen.g < 230 and seen.b < 130 }

pub fn is_cloud(seen: TestColor) -> Bool { seen.r > 245 and seen.g > 245 and seen.b > 245 }

pub fn is_mint(seen: TestColor) -> Bool { seen.g > seen.r + 30 and seen.g > 170 }

pub fn is_wicker(seen: TestColor) -> Bool { (seen.r, seen.g, seen.b) == (0xa8, 0x70, 0x3f) }

pub fn on_screen(tab: BrowserTab, length: F64) -> F64 {
  length * tab.bounding_box(canvas).width / 1000.0
}

pub fn move_to(tab: BrowserTab, x: Int, y: Int) {
  scale = on_screen(tab, 1.0)
  tab.point_at(canvas, F64(x) * scale, F64(y) * scale)
}

pub fn draw(tab: BrowserTab, points: [(Int, Int)]) {
  for i, point in points {
    move_to(tab, point.0, point.1)
    if i == 0 { tab.pointer_down() }
  }

  tab.pointer_up()
}

// The strokes that the hints show, without their extra puffs.
pub fn draw_traced_strokes(tab: BrowserTab, level: Level) {
  scale = on_screen(tab, 1.0)
  for stroke in level.traces.flat_map(trace => trace.strokes) {
    for i, point in stroke {
      tab.point_at(canvas, point.x * scale, point.y * scale)
      if i == 0 { tab.pointer_down() }
    }

    tab.pointer_up()
  }
}

pub fn vapor(tab: BrowserTab) -> Text { tab.texts(css(".vapor span")).join("") }

pub fn is_coral(seen: TestColor) -> Bool { seen.r > 220 and seen.g < 130 and seen.b < 130 }

// In the first sky, this becomes the left side of the H, which has 10 of the 41 dots.
pub fn draw_stem(tab: BrowserTab) { draw(tab, [(236, 189), (208, 251), (182, 325), (174, 394)]) }

// This becomes the right side of the H.
pub fn draw_other_stem(tab: BrowserTab) {
  draw(tab, [(336, 187), (305, 242), (277, 304), (265, 361)])
}

// These puffs pass well above the greeting, so each costs a point.
pub fn draw_row(tab: BrowserTab, puffs: Int) { draw(tab, [(100, 60), (92 + 10 * puffs, 60)]) }

pub fn draw_strays(tab: BrowserTab) { draw_row(tab, 3) }

pub fn draw_hi(tab: BrowserTab) {
  draw_stem(tab)
  draw(tab, [(193, 287), (289, 272)])
  draw_other_stem(tab)
  draw(tab, [(400, 185), (474, 185)])
  draw(tab, [(437, 185), (412, 234), (385, 285), (370, 331)])
  draw(tab, [(330, 341), (414, 325)])
}

pub fn blow(tab: BrowserTab) {
  tab.click("Let the wind blow")
  expect becomes_true(6s, () => sum(tab) != "")
}

// Flies just this drawing, whatever was on the easel or has landed.
pub fn fly_afresh(tab: BrowserTab, drawing: fn(BrowserTab)) {
  if sum(tab) != "" { tab.click("Try again") }
  if tab.is_enabled("Clear") { tab.click("Clear") }
  drawing(tab)
  blow(tab)
}

pub fn sum(tab: BrowserTab) -> Text { tab.texts(css(".verdict .sum")).join("") }

pub fn best(tab: BrowserTab) -> List<Text> { tab.texts(css(".best .points")) }

pub fn ghosts(tab: BrowserTab) -> List<Text> { tab.texts(css(".ghosts ol li")) }

pub fn open_sky(tab: BrowserTab, title: Str) { tab.click(css("[role=tab] .name", text: title)) }

// The link from Watch and share, without its site. This leaves the dialog open.
pub fn shared_address(tab: BrowserTab) -> Text {
  tab.click("Watch and share")
  address_on_show(tab)
}

pub fn address_on_show(tab: BrowserTab) -> Text {
  (_, query) = tab.value("Link to this animation").cut('?')
  "/?{query else panic("a link has a query")}"
}
