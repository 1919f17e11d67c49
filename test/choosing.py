#!/usr/bin/env python3
"""A choice keeps its rules while the browser is slow to read it, or refuses to.

A page test always waits for IndexedDB, and can't have it refuse a read, so this drives Chromium.
"""
import sys
from concurrent.futures import ThreadPoolExecutor

sys.dont_write_bytecode = True
sys.path.insert(0, sys.path[0] + "/support")
from chromium import expect_soon
from player import STEM, THREE_PUFFS, new_player

ONE_PUFF = [(100, 60)]
TWO_PUFFS = [(100, 60), (112, 60)]


def fly(player, stroke):
    player.click("Clear")
    player.draw(stroke)
    player.click("Let the wind blow")
    player.await_verdict()


def expect_link_to_hold(player, puffs):
    """This leaves the dialog open."""
    player.click("Watch and share")
    link = "document.querySelector('dialog input').value"
    expect_soon(lambda: player.tab.run(link).split("&cloud=x")[1].split("-")[0], str(puffs))


def choose_three_puffs_over_one(player):
    player.open()
    fly(player, ONE_PUFF)
    player.click("Try again")
    fly(player, THREE_PUFFS)
    player.click("Use this one")


def an_open_link_follows_a_choice_that_loads_late(player):
    player.open("slow")
    expect_link_to_hold(player, 1)
    player.mend()
    expect_link_to_hold(player, 3)


def a_high_score_ends_a_choice_that_has_not_been_read(player, trouble):
    player.open(trouble)
    fly(player, STEM)
    player.mend()
    player.open()
    expect_link_to_hold(player, 23)


def a_new_choice_replaces_one_that_has_not_been_read(player, trouble):
    player.open(trouble)
    fly(player, TWO_PUFFS)
    player.click("Use this one")
    expect_link_to_hold(player, 2)
    player.mend()
    expect_link_to_hold(player, 2)
    player.open()
    expect_link_to_hold(player, 2)


def the_player_is_told_if_their_choice_cannot_be_kept(player):
    player.open("no_storage")
    fly(player, TWO_PUFFS)
    assert "Your changes couldn't be saved" not in player.text("body")
    player.click("Use this one")
    expect_soon(lambda: "Your changes couldn't be saved" in player.text("body"), True)
    expect_link_to_hold(player, 2)


def run(test, *arguments):
    with new_player() as player:
        choose_three_puffs_over_one(player)
        test(player, *arguments)


# Most of the time goes in waiting, so the tests run side by side.
with ThreadPoolExecutor(3) as pool:
    runs = [
        pool.submit(run, an_open_link_follows_a_choice_that_loads_late),
        pool.submit(run, a_high_score_ends_a_choice_that_has_not_been_read, "slow"),
        pool.submit(run, a_high_score_ends_a_choice_that_has_not_been_read, "no_storage"),
        pool.submit(run, a_new_choice_replaces_one_that_has_not_been_read, "slow"),
        pool.submit(run, a_new_choice_replaces_one_that_has_not_been_read, "no_reading"),
        pool.submit(run, the_player_is_told_if_their_choice_cannot_be_kept),
    ]
    for each in runs:
        each.result()
