#!/usr/bin/env python3
"""A best that has been saved is never lost, whatever trouble the browser has with storage.

A page test can't fill localStorage alone, or have IndexedDB hold back a read, so this drives Chromium.
"""
import sys
import time

sys.dont_write_bytecode = True
sys.path.insert(0, sys.path[0] + "/support")
from chromium import expect_soon
from player import OTHER_STEM, STEM, THREE_PUFFS, WHOLE_HI
from runner import run_tests


def a_worse_flight_in_a_second_window_leaves_the_best_when_storage_is_full(first):
    first.open()
    first.fly([STEM])
    first.fill_local_storage()
    second = first.another_window()
    first.come_back()
    first.fly(WHOLE_HI)
    first.open()
    first.expect_best(41, 90)
    first.tab.call("Page.close")
    time.sleep(2)
    second.come_back()
    second.fly([THREE_PUFFS])
    second.open()
    second.expect_best(41, 90)


def a_best_has_a_spare_though_the_spares_were_not_read(player, trouble):
    player.open(trouble)
    player.fly(WHOLE_HI)
    player.mend()
    player.open()
    player.tab.run("localStorage['written-in-wind'] = localStorage['written-in-wind'].slice(0, -1)")
    player.open()
    player.expect_best(41, 90)


def a_better_spare_that_has_not_been_read_survives(player, trouble):
    player.open()
    player.fly(WHOLE_HI)
    player.tab.run("localStorage.clear()")
    player.open(trouble)
    player.fly([STEM])
    player.mend()
    player.open()
    player.expect_best(41, 90)


def the_player_is_told_if_there_is_no_spare(player, trouble, warning):
    player.open(trouble)
    assert "spare" not in player.text("body")
    player.fly([STEM])
    expect_soon(lambda: warning in player.text("body"), True)


# A first flight, a worse one, a tie, a better one and a worse, with the best's points and puffs after each.
FLIGHTS = [([STEM], 10, 23), ([THREE_PUFFS], 10, 23), (OTHER_STEM, 10, 23), (WHOLE_HI, 41, 90), ([STEM], 41, 90)]


def the_spares_hold_the_best_flight_of_windows_that_know_nothing_of_each_other(player, trouble):
    player.open()
    windows = [player.another_window(trouble) for _ in FLIGHTS]
    for window, (strokes, points, puffs) in zip(windows, FLIGHTS):
        window.come_back()
        window.fly(strokes)
        window.mend()
        window.tab.call("Page.close")
        player.come_back()
        player.tab.run("localStorage.clear()")
        player.open()
        player.expect_best(points, puffs)


run_tests(
    [
        a_worse_flight_in_a_second_window_leaves_the_best_when_storage_is_full,
        (the_spares_hold_the_best_flight_of_windows_that_know_nothing_of_each_other, "deaf"),
        (the_spares_hold_the_best_flight_of_windows_that_know_nothing_of_each_other, "slow"),
        (the_spares_hold_the_best_flight_of_windows_that_know_nothing_of_each_other, "no_reading"),
        (a_better_spare_that_has_not_been_read_survives, "slow"),
        (a_better_spare_that_has_not_been_read_survives, "no_reading"),
        (a_best_has_a_spare_though_the_spares_were_not_read, "slow"),
        (a_best_has_a_spare_though_the_spares_were_not_read, "no_reading"),
        (the_player_is_told_if_there_is_no_spare, "no_storage", "couldn’t keep a spare"),
        (the_player_is_told_if_there_is_no_spare, "slow", "hasn’t kept a spare"),
    ],
    is_hurried=True,
)
