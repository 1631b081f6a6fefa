#!/usr/bin/env python3
"""Checks that a key that's held down as the page reopens after a crash costs no saved play."""
import time

from chromium import new_profile, open_tab

with new_profile() as profile:
    with open_tab(profile) as tab:
        tab.visit("/?fair=1")
        tab.deal("L")
        # Chromium writes localStorage five seconds after its first change, and then not for a minute.
        time.sleep(7)
        tab.press("b", "n")
        tab.win_rounds(4)
        tab.visit("/?fair=2")
        tab.deal("L")
        tab.press("b")
        tab.expect_text(".purse strong, .best", "2 | Your best: 38 coins")
        time.sleep(10)

    with open_tab(profile) as tab:
        tab.start_loading("/?fair=1")
        while not tab.count("main"):
            tab.try_key("d")
        end = time.monotonic() + 2
        while time.monotonic() < end:
            tab.try_key("d")

        tab.expect_text(".purse strong, .best", "38 | Your best: 38 coins")
        for number, purse in [(1, 38), (2, 2)]:
            tab.visit(f"/?fair={number}")
            tab.expect_text(".purse strong, .best", f"{purse} | Your best: 38 coins")
