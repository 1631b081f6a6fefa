#!/usr/bin/env python3
"""Checks that fairs and the best score outlast a crash, even if a key is held as the page reopens."""
import time

from crashing import crash, only_turn_sound_off, reopen, start_fair_one


def finish_fair_one_and_start_two(tab):
    tab.visit("/?fair=1")
    if not tab.count(".piece"):
        tab.deal("L")
    tab.press("b", "n")
    tab.win_rounds(4)
    tab.visit("/?fair=2")
    tab.deal("L")
    tab.press("b")
    tab.expect_text(".purse strong, .best", "2 | Your best: 38 coins")


def hold_key_while_loading(tab):
    while not tab.count("main"):
        tab.try_key("d")
    end = time.monotonic() + 2
    while time.monotonic() < end:
        tab.try_key("d")


for written in [start_fair_one, only_turn_sound_off]:
    with crash(written, lost=finish_fair_one_and_start_two) as profile:
        for holds_key in [False, True]:
            with reopen(profile) as tab:
                tab.start_loading("/?fair=1")
                if holds_key:
                    hold_key_while_loading(tab)

                tab.expect_text(".commentary", "You banked 16 coins, and Duchess is still thinking it over.")
                tab.expect_text(".purse strong, .best", "38 | Your best: 38 coins")
                for number, purse in [(1, 38), (2, 2)]:
                    tab.visit(f"/?fair={number}")
                    tab.expect_text(".purse strong, .best", f"{purse} | Your best: 38 coins")
