#!/usr/bin/env python3
"""Checks that the controls keep their places through a round on a page that's been scrolled.

A scrolled page shifts if it gets shorter, or if the browser follows something that has moved.
"""
from chromium import open_tab
from steadiness import ROUNDS, keys_for, open_fair_one

with open_tab() as tab:
    for width, height in [(320, 568), (390, 1100), (620, 1000), (768, 900), (1000, 600), (1366, 600)]:
        for target in [".commentary", ".figures", ".deck", "footer"]:
            open_fair_one(tab)
            tab.run(f"resizeFrame({width}, {height})")
            for move, key in enumerate(keys_for(tab, ROUNDS[0]), 1):
                tab.run(f"scrollBy(0, {tab.box_of(target)['top']})")
                tab.next_frame()
                start = tab.run("controlBoxes()")
                tab.press(key)
                tab.run(f"expectControlsAt({start}, 'move {move}, {width} by {height}, at {target}')")
