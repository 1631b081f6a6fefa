#!/usr/bin/env python3
"""Checks that the controls keep their places through a round, at more sizes than a page test can."""
from chromium import open_tab
from steadiness import ROUNDS, keys_for, open_fair_one

with open_tab() as tab:
    open_fair_one(tab)
    # Each round tries different widths, after every move.
    for index, sides in enumerate(ROUNDS):
        tab.run(f"var expectSteady = watchWidths({list(range(320 + 9 * index, 1450, 45))})")
        for move, key in enumerate(keys_for(tab, sides), 1):
            tab.press(key)
            tab.run(f"expectSteady('round {index + 1}, move {move}')")

        tab.press("b", "n")
