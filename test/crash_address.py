#!/usr/bin/env python3
"""Checks which fair an address opens after a crash."""
from crashing import crash, only_turn_sound_off, reopen, start_fair_one


def play_fair_two(tab):
    tab.visit("/?fair=2")
    tab.win_rounds(2)
    tab.deal("L")


def expect_opens(crashed, address, number, shown):
    with reopen(crashed) as tab:
        tab.visit(address)
        tab.expect_text(".lineup [aria-current=step] span, .purse strong, .pot text", shown)
        tab.expect("location.search", f"?fair={number}")


with crash(start_fair_one, lost=play_fair_two) as profile:
    expect_opens(profile, "/", 2, "Plato | 6 | 6")
    expect_opens(profile, "/?fair=1", 1, "Clover | 0 | 2")

with crash(only_turn_sound_off, lost=play_fair_two) as profile:
    expect_opens(profile, "/", 2, "Plato | 6 | 6")
