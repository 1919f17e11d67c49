#!/usr/bin/env python3
"""The longest greetings, and fifty of them, are traced without holding up the page.

A page test has no real workers and no real clock, so this drives Chromium.
"""
import json
import sys
import time

sys.dont_write_bytecode = True
sys.path.insert(0, sys.path[0] + "/support")
from chromium import expect_soon
from runner import run_tests

# These have the most puffs, the most places to try and the most ways to break, with room and without.
HARDEST = ["BBBBBBBBB BBBBBBBBBB BBBBBBBBB", "ANNA", "I " * 14 + "II", "W " * 14 + "WW", "Å " * 14 + "ÅÇ"]

# This notes the longest time that the page's thread was too busy to run a timer.
WATCH = """{
  let last = performance.now();
  window.longest = 0;
  clearInterval(window.watch);
  window.watch = setInterval(() => {
    longest = Math.max(longest, performance.now() - last);
    last = performance.now();
  }, 5);
}"""

# Every sky should answer within three seconds. That's doubled, for a slow machine that's running other
# scripts too.
MOST_SECONDS = 6
MOST_SECONDS_HELD_UP = 1


def count(player, selector):
    return player.tab.run(f"document.querySelectorAll({json.dumps(selector)}).length")


def has_worker(player):
    return any(it["type"] == "worker" for it in player.tab.call("Target.getTargets")["targetInfos"])


def expect_smooth(player, title, is_done):
    """Waits for the work that has just begun, and returns how long it took."""
    began = time.monotonic()
    player.tab.run(WATCH)
    player.settle()
    expect_soon(is_done, True)
    seconds, held_up = time.monotonic() - began, player.tab.run("longest") / 1000
    print(f"{title}: {seconds:.2f} s, and the page was held up for {held_up:.2f} s at most")
    assert held_up < MOST_SECONDS_HELD_UP
    return seconds


def trace(player, greeting):
    player.tab.run("document.querySelector('dialog input').select()")
    player.tab.call("Input.insertText", text=greeting)
    return expect_smooth(player, greeting, lambda: "Tracing" not in player.text("dialog ul"))


def list_greetings(player, rows, trouble=""):
    drawings = [[{"x": 100 + 2 * i, "y": 100 + row} for i in range(400)] for row in range(5)]
    logbook = {"best": drawings[0], "recent": drawings, "flights": 5}
    journal = {"logbooks": {f"night:HAPPY BIRTHDAY {age}": logbook for age in range(rows)}}
    player.open()
    player.tab.run(f"localStorage['written-in-wind'] = JSON.stringify({json.dumps(journal)})")
    player.open(trouble)
    player.click("Your greetings")
    expect_smooth(player, f"{rows} rows", lambda: count(player, "dialog .points") == rows)


def every_sky_answers_in_time(player):
    player.open()
    player.click("Write your own")
    for greeting in HARDEST:
        assert trace(player, greeting) < MOST_SECONDS
    assert has_worker(player)


def fifty_rows_are_scored(player):
    list_greetings(player, 50)
    assert has_worker(player) and "may be missing" not in player.text("dialog")


def the_largest_drawing_is_chosen(player):
    best = [{"x": 100 + i % 800, "y": 100 + i // 800} for i in range(1699)]
    journal = {"logbooks": {f"night:{HARDEST[0]}": {"best": best}}}
    player.open()
    player.tab.run(f"localStorage['written-in-wind'] = JSON.stringify({json.dumps(journal)})")
    player.tab.visit(f"/?sky=night&greeting={HARDEST[0].replace(' ', '+')}")
    player.expect_vapor(1700, 1700)
    player.click("Improve")
    player.draw([(10, 10)])
    player.click("Let the wind blow")
    player.await_verdict()
    player.tab.run("setTimeout(() => document.querySelector('.verdict button').click(), 200)")
    expect_smooth(player, "1700 puffs chosen", lambda: count(player, ".chosen") == 1)
    assert player.shared_puffs() == 1700


def a_browser_that_refuses_workers_and_records_still_answers(player):
    refusal = "window.Worker = class extends Worker { constructor() { super('/missing.js') } }"
    player.tab.call("Page.addScriptToEvaluateOnNewDocument", source=refusal)
    list_greetings(player, 3, "no_reading")
    assert "may be missing" in player.text("dialog")
    player.click("Close")
    player.click("Write your own")
    trace(player, "ANNA")
    assert count(player, "dialog canvas") == 8


# These are timed, so they run one at a time.
run_tests(
    [
        every_sky_answers_in_time,
        fifty_rows_are_scored,
        the_largest_drawing_is_chosen,
        a_browser_that_refuses_workers_and_records_still_answers,
    ]
)
