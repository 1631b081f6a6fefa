#!/usr/bin/env python3
"""Checks that text stands out from its background. A page test can't read a color."""
from chromium import open_tab


def check_after_each(tab, *keys):
    for key in keys:
        tab.press(key)
        tab.run("expectAllLegible()")


with open_tab() as tab:
    # A damaged diary brings up a toast.
    tab.leave_game()
    tab.run("localStorage.diary = 'hee-haw'")
    tab.visit("/?fair=1")
    tab.add_scripts("contrast.js", "legible.js")
    tab.wait_for(".toast")
    for kind in ["info", "success", "error", "warning"]:
        tab.run(f"document.querySelector('.toast').dataset.kind = {kind!r}; expectAllLegible()")

    check_after_each(tab, "?", "Escape")
    # Clover's first hunch is ruled out, and the last would walk if the fourth card went left.
    check_after_each(tab, "h", "d", "ArrowLeft", "d", "ArrowLeft", "h", "h", "d", "ArrowLeft", "d")
    tab.wait_for(".outlook.walks")
    tab.click(".ladder button")
    tab.wait_for(".note")
    tab.run("expectAllLegible()")
    check_after_each(tab, "ArrowRight", "h", "c", "n")
    for _ in range(4):
        check_after_each(tab, "d", "p", "ArrowLeft", "b", "n")
