#!/usr/bin/env python3
"""Opening the page never costs the player a kept drawing.

A page test always waits for IndexedDB, and can't have it refuse a read, so this drives Chromium.
"""
import sys

sys.dont_write_bytecode = True
sys.path.insert(0, sys.path[0] + "/support")
from player import STEM, THREE_PUFFS, new_player


def a_quick_stroke_is_added_to_the_kept_drawing(player):
    player.open()
    player.draw(STEM)
    player.open("slow")
    player.expect_vapor(130)
    player.draw(THREE_PUFFS)
    player.mend()
    player.expect_vapor(104)
    player.open()
    player.expect_vapor(104)


for test in [a_quick_stroke_is_added_to_the_kept_drawing]:
    print(test.__name__, flush=True)
    with new_player() as player:
        test(player)
