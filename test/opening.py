#!/usr/bin/env python3
"""Opening the page never costs the player a kept drawing.

A page test always waits for IndexedDB, and can't have it refuse a read, so this drives Chromium.
"""
import sys

sys.dont_write_bytecode = True
sys.path.insert(0, sys.path[0] + "/support")
from chromium import expect_soon
from player import STEM, THREE_PUFFS
from runner import run_tests


def a_quick_stroke_is_added_to_the_kept_drawing(player):
    player.open()
    player.draw(STEM)
    player.open("slow")
    player.expect_vapor(130)
    player.draw(THREE_PUFFS)
    player.mend()
    player.expect_vapor(104)
    player.open()
    player.expect_vapor(104)


# Each of these is a way to change the easel. The read comes through at its `yield`.
def stroke(player):
    player.draw(THREE_PUFFS)
    yield


def stroke_in_progress(player):
    player.mouse("mousePressed", THREE_PUFFS[0])
    yield
    player.mouse("mouseMoved", THREE_PUFFS[1])
    player.mouse("mouseReleased", THREE_PUFFS[1])


def arrow_keys(player):
    player.draw_with_keys()
    yield


def erase(player):
    player.draw(STEM)
    player.click("Erase")
    player.draw([(236, 189), (228, 207), (208, 251), (195, 288), (182, 325), (178, 360), (174, 394)])
    yield


def undo(player):
    player.draw(THREE_PUFFS)
    yield
    player.click("Undo")


def clear(player):
    player.draw(THREE_PUFFS)
    player.click("Clear")
    yield


def improve(player):
    player.click("Improve")
    yield


def another_sky(player):
    player.draw(THREE_PUFFS)
    player.click("Thermal")
    yield
    player.click("First Light")


def try_again(player):
    player.draw(THREE_PUFFS)
    player.click("Let the wind blow")
    yield
    player.await_verdict()
    player.click("Try again")


# How many puffs each of them leaves on a blank easel.
CHANGES = {
    stroke: 3,
    stroke_in_progress: 3,
    arrow_keys: 2,
    erase: 0,
    undo: 0,
    clear: 0,
    improve: 3,
    another_sky: 3,
    try_again: 0,
}


def no_change_costs_a_drawing_that_has_not_been_read(player, trouble):
    # This gives Improve a best to bring back.
    player.open()
    for _ in try_again(player):
        pass

    for change, puffs in CHANGES.items():
        print(trouble, change.__name__, flush=True)
        player.click("Clear")
        player.draw(STEM)
        player.open(trouble)
        for _ in change(player):
            player.mend()

        # A read that was refused isn't tried again, so the two drawings never meet.
        player.expect_vapor((107 if trouble == "slow" else 130) - puffs)
        player.settle()
        player.open()
        player.expect_vapor(107 - puffs if trouble == "slow" else 107)


def the_kept_drawing_has_first_call_on_the_vapor(player):
    player.open()
    player.draw(STEM)
    player.open("slow")
    player.draw([(50, 50), (950, 50), (950, 100), (50, 100)])
    player.mend()
    assert player.text(".vapor span") == "Out of vapor"

    # Undo takes back the early stroke, and goes no further.
    player.click("Undo")
    player.click("Undo")
    player.expect_vapor(107)
    player.click("Let the wind blow")
    assert player.await_verdict() == "10 of 41 dots − 0 stray puffs = 10"


def a_quick_stroke_is_kept_where_there_was_no_drawing(player):
    player.open("slow")
    player.draw(THREE_PUFFS)
    player.mend()
    player.open()
    player.expect_vapor(127)


def the_player_is_told_if_their_drawing_cannot_be_kept(player):
    for trouble in ["no_storage", "no_reading"]:
        player.open(trouble)
        assert "be saved on this device" not in player.text("body")
        player.draw(THREE_PUFFS)
        expect_soon(lambda: "be saved on this device" in player.text("body"), True)


run_tests(
    [
        (no_change_costs_a_drawing_that_has_not_been_read, "slow"),
        (no_change_costs_a_drawing_that_has_not_been_read, "no_reading"),
        (no_change_costs_a_drawing_that_has_not_been_read, "no_storage"),
        a_quick_stroke_is_added_to_the_kept_drawing,
        the_kept_drawing_has_first_call_on_the_vapor,
        a_quick_stroke_is_kept_where_there_was_no_drawing,
        the_player_is_told_if_their_drawing_cannot_be_kept,
    ],
    at_once=3,
)
