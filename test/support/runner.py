"""Runs a script's tests, each in a browser of its own."""
from concurrent.futures import ThreadPoolExecutor

import chromium
from player import Player


def run_tests(tests, prepare=lambda player: None, is_hurried=False, at_once=1):
    """A test is a function that takes a Player, or a tuple of one and its other arguments.

    `prepare` takes each test's Player first. Tests that mostly wait can run several `at_once`.
    """

    def run(case):
        test, *arguments = case if isinstance(case, tuple) else (case,)
        print(test.__name__, *arguments, flush=True)
        with chromium.open_tab() as tab:
            player = Player(tab, is_hurried)
            prepare(player)
            test(player, *arguments)

    with ThreadPoolExecutor(at_once) as pool:
        list(pool.map(run, tests))
