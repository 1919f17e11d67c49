#!/usr/bin/env python3
"""A window that was left open never wipes out a newer drawing, whatever trouble storage has.

A page test can't fill localStorage alone, or have IndexedDB refuse a read, so this drives Chromium.
"""
import sys

sys.dont_write_bytecode = True
sys.path.insert(0, sys.path[0] + "/support")
from chromium import expect_soon
from player import STEM, THREE_PUFFS, WHOLE_HI
from runner import run_tests


def draw_three_puffs(first):
    first.open()
    first.draw(THREE_PUFFS)


def a_window_follows_another_when_local_storage_is_full(first):
    """This guards state/windows.stet. A drawing, a spare and a choice are each the last thing saved, in turn."""
    first.fill_local_storage()
    second = first.another_window()
    second.draw_afresh([STEM])
    first.come_back()
    first.expect_vapor(107)

    second.come_back()
    second.fly(WHOLE_HI)
    first.come_back()
    first.expect_vapor(40)
    first.expect_best(41, 90)

    first.fly([STEM])
    first.click("Use this one")
    second.come_back()
    expect_soon(lambda: second.text(".chosen"), "Your choice: 10 of 41")


def a_window_that_is_refused_the_newer_drawing_does_not_save_over_it(first):
    first.tab.run("trouble = 'no_reading'")
    first.another_window().draw_afresh(WHOLE_HI)
    first.come_back()
    first.draw([(700, 100)])
    expect_soon(lambda: "Your drawing couldn’t be saved" in first.text("body"), True)
    first.open()
    first.expect_vapor(40)


def windows_that_draw_at_once_keep_their_own_puzzles_and_agree_on_a_shared_one(first):
    second = first.another_window_beside()

    def tap_in_both():
        for x in range(100, 300, 10):
            for event in ["mousePressed", "mouseReleased"]:
                first.mouse(event, (x, 100))
                second.mouse(event, (x, 200))
        first.settle()
        second.settle()

    second.click("Crosswind")
    tap_in_both()
    first.expect_vapor(107)
    second.expect_vapor(180, 200)

    second.click("First Light")
    tap_in_both()
    windows = [first, second, first.another_window()]
    expect_soon(lambda: len({window.text(".vapor span") for window in windows}), 1)
    assert int(first.text(".vapor span").split()[1]) < 107


run_tests(
    [
        a_window_follows_another_when_local_storage_is_full,
        a_window_that_is_refused_the_newer_drawing_does_not_save_over_it,
        windows_that_draw_at_once_keep_their_own_puzzles_and_agree_on_a_shared_one,
    ],
    prepare=draw_three_puffs,
    is_hurried=True,
)
