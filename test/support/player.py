"""A player whose browser is slow to read what's kept, or refuses to."""
import json

from chromium import expect_soon

# This runs before the page does. The address's fragment names the trouble, until mend() ends it.
TROUBLE = """
let trouble = location.hash.slice(1), held = [];
window.mend = () => { trouble = ""; held.splice(0).forEach(release => release()); };
window.busy = 0;

addEventListener("storage", event => trouble == "deaf" && event.stopImmediatePropagation());

const open = IDBFactory.prototype.open, transaction = IDBDatabase.prototype.transaction;
const refuse = () => { throw new DOMException("refused by the test", "UnknownError"); };
const count = (work, ends) => {
  busy++;
  for (const end of ends) work.addEventListener(end, event => event.isTrusted && busy--);
  return work;
};

IDBFactory.prototype.open = function (...args) {
  if (trouble == "no_storage") refuse();
  const request = count(open.apply(this, args), ["success", "error"]);
  request.addEventListener("success", event => {
    if (trouble != "slow") return;
    event.stopImmediatePropagation();
    held.push(() => request.dispatchEvent(new Event("success")));
  });
  return request;
};

IDBDatabase.prototype.transaction = function (stores, mode, ...rest) {
  if (trouble == "no_reading" && mode != "readwrite") refuse();
  return count(transaction.call(this, stores, mode, ...rest), ["complete", "abort"]);
};
"""

# Waits until the page has had nothing to do with IndexedDB for a few frames.
SETTLE = """(async () => {
  for (let quiet = 0; quiet < 3; quiet = busy ? 0 : quiet + 1) await new Promise(requestAnimationFrame);
})()"""

# This makes the frames' clock run fast, so that a flight takes a dozen frames.
HURRY = """{
  const request = window.requestAnimationFrame;
  window.requestAnimationFrame = then => request(time => then(time * 20));
}"""

FILL_LOCAL_STORAGE = """
for (let size = 1 << 22, keys = 0; size > 0; ) {
  try { localStorage[`filler ${keys++}`] = "x".repeat(size); } catch { size >>= 1; }
}
try { for (;;) localStorage[Object.keys(localStorage).find(key => key.startsWith("filler"))] += "x"; } catch {}
"""

# In First Light, this leaves 23 puffs, which score 10.
STEM = [(236, 189), (208, 251), (182, 325), (174, 394)]
THREE_PUFFS = [(100, 60), (122, 60)]

# These strokes leave 21 puffs, which also score 10.
OTHER_STEM = [[(336, 187), (305, 242), (277, 304), (265, 361)], [(174, 394)]]

# These leave 90, which score 41.
WHOLE_HI = [
    STEM,
    OTHER_STEM[0],
    [(193, 287), (289, 272)],
    [(400, 185), (474, 185)],
    [(437, 185), (412, 234), (385, 285), (370, 331)],
    [(330, 341), (414, 325)],
]

SHIFT = 8


class Player:
    def __init__(self, tab, is_hurried):
        self.tab, self.is_hurried = tab, is_hurried
        tab.call("Page.addScriptToEvaluateOnNewDocument", source=TROUBLE + HURRY * is_hurried)

    def another_window(self, trouble=""):
        other = Player(self.tab.another(), self.is_hurried)
        other.open(trouble)
        return other

    def another_window_beside(self):
        """Both go on getting frames."""
        self.tab.call("Emulation.setFocusEmulationEnabled", enabled=True)
        return self.another_window()

    def come_back(self):
        self.tab.call("Page.bringToFront")
        self.settle()

    def fill_local_storage(self):
        self.tab.run(FILL_LOCAL_STORAGE)

    def open(self, trouble=""):
        self.tab.visit(f"/?sky=dawn#{trouble}")
        expect_soon(lambda: self.text(".vapor span") != "", True)
        self.settle()

    def settle(self):
        self.tab.run(SETTLE)

    def mend(self):
        self.tab.run("mend()")
        self.settle()

    def text(self, selector):
        return self.tab.run(f"document.querySelector({json.dumps(selector)})?.innerText ?? ''")

    def expect_vapor(self, left, total=130):
        expect_soon(lambda: self.text(".vapor span"), f"Vapor {left} of {total}")

    def click(self, label):
        buttons = "[...document.querySelectorAll('button')]"
        self.tab.run(f"{buttons}.find(it => it.innerText.startsWith({json.dumps(label)})).click()")
        self.settle()

    def mouse(self, event, point):
        box = self.tab.run("document.querySelector('#sky').getBoundingClientRect().toJSON()")
        x, y = (box[axis] + at * box["width"] / 1000 for axis, at in zip("xy", point))
        self.tab.call("Input.dispatchMouseEvent", type=event, x=x, y=y, button="left", clickCount=1)

    def draw(self, points):
        self.mouse("mousePressed", points[0])
        for point in points[1:]:
            self.mouse("mouseMoved", point)
        self.mouse("mouseReleased", points[-1])
        self.settle()

    def draw_with_keys(self):
        self.tab.run("document.querySelector('#sky').focus()")
        self.tab.call("Input.dispatchKeyEvent", type="keyDown", key="ArrowLeft", modifiers=SHIFT)
        self.tab.call("Input.dispatchKeyEvent", type="keyUp", key="Shift")
        self.settle()

    def await_verdict(self):
        expect_soon(lambda: self.text(".verdict .sum") != "", True)
        return self.text(".verdict .sum")

    def draw_afresh(self, strokes):
        if self.text(".verdict"):
            self.click("Try again")
        self.click("Clear")
        for stroke in strokes:
            self.draw(stroke)

    def fly(self, strokes):
        self.draw_afresh(strokes)
        self.click("Let the wind blow")
        self.await_verdict()
        self.settle()

    def shared_puffs(self):
        """How many puffs the link holds. This opens Watch and share if it's closed, and leaves it open."""
        if not self.text("dialog"):
            self.click("Watch and share")
        link = self.tab.run("document.querySelector('dialog input').value")
        return int(link.split("&cloud=x")[1].split("-")[0])

    def expect_best(self, points, puffs):
        expect_soon(lambda: self.text(".best .points"), f"Your best: {points} of 41")
        assert self.shared_puffs() == puffs
        self.click("Close")
