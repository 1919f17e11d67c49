#!/usr/bin/env python3
"""A choice keeps its rules while the browser is slow to read it, or refuses to.

A page test always waits for IndexedDB, and can't have it refuse a read, so this drives Chromium.
"""
import sys

sys.dont_write_bytecode = True
sys.path.insert(0, sys.path[0] + "/support")
from chromium import expect_soon
from player import STEM, THREE_PUFFS
from runner import run_tests

ONE_PUFF = [(100, 60)]
TWO_PUFFS = [(100, 60), (112, 60)]


def choose_three_puffs_over_one(player):
    player.open()
    player.fly([ONE_PUFF])
    player.fly([THREE_PUFFS])
    player.click("Use this one")


def an_open_link_follows_a_choice_that_loads_late(player):
    player.open("slow")
    expect_soon(player.shared_puffs, 1)
    player.mend()
    expect_soon(player.shared_puffs, 3)


def a_high_score_ends_a_choice_that_has_not_been_read(player, trouble):
    player.open(trouble)
    player.fly([STEM])
    player.mend()
    player.open()
    expect_soon(player.shared_puffs, 23)


def a_new_choice_replaces_one_that_has_not_been_read(player, trouble):
    player.open(trouble)
    player.fly([TWO_PUFFS])
    player.click("Use this one")
    expect_soon(player.shared_puffs, 2)
    player.mend()
    expect_soon(player.shared_puffs, 2)
    player.open()
    expect_soon(player.shared_puffs, 2)


def the_player_is_told_if_their_choice_cannot_be_kept(player):
    player.open("no_storage")
    player.fly([TWO_PUFFS])
    assert "Your changes couldn't be saved" not in player.text("body")
    player.click("Use this one")
    expect_soon(lambda: "Your changes couldn't be saved" in player.text("body"), True)
    expect_soon(player.shared_puffs, 2)


run_tests(
    [
        an_open_link_follows_a_choice_that_loads_late,
        (a_high_score_ends_a_choice_that_has_not_been_read, "slow"),
        (a_high_score_ends_a_choice_that_has_not_been_read, "no_storage"),
        (a_new_choice_replaces_one_that_has_not_been_read, "slow"),
        (a_new_choice_replaces_one_that_has_not_been_read, "no_reading"),
        the_player_is_told_if_their_choice_cannot_be_kept,
    ],
    prepare=choose_three_puffs_over_one,
    at_once=3,
)
