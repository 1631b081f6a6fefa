#!/usr/bin/env python3
"""Checks which fair an address opens after a crash."""
import shutil
import time

from chromium import new_profile, open_tab


def crash_in_fair_two(tab):
    # Chromium writes localStorage five seconds after its first change, and then not for a minute.
    time.sleep(7)
    tab.visit("/?fair=2")
    tab.win_rounds(2)
    tab.deal("L")
    time.sleep(10)


def expect_opens(crashed, address, number, shown):
    with new_profile() as profile:
        shutil.copytree(crashed, profile, symlinks=True, dirs_exist_ok=True)
        with open_tab(profile) as tab:
            tab.visit(address)
            tab.expect_text(".lineup [aria-current=step] span, .purse strong, .pot text", shown)
            tab.expect("location.search", f"?fair={number}")


with new_profile() as profile:
    with open_tab(profile) as tab:
        tab.visit("/?fair=1")
        tab.deal("L")
        crash_in_fair_two(tab)

    expect_opens(profile, "/", 2, "Plato | 6 | 6")
    expect_opens(profile, "/?fair=1", 1, "Clover | 0 | 2")

# This crash takes the whole diary out of localStorage.
with new_profile() as profile:
    with open_tab(profile) as tab:
        tab.visit("/")
        tab.run("document.querySelector('[aria-label=\"Turn the sound off\"]').click()")
        crash_in_fair_two(tab)

    expect_opens(profile, "/", 2, "Plato | 6 | 6")
