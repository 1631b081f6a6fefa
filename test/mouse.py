#!/usr/bin/env python3
"""Checks which drags of the mouse add a card. A page test can't drag with the right button."""
import time

from chromium import open_tab


def drag_card_left(tab, pixels, button):
    # The card has to finish turning over, or sliding back.
    time.sleep(1)
    box = tab.box_of(".held")
    x, y = round(box["x"] + box["width"] / 2), round(box["y"] + box["height"] / 2)
    for kind, moved in [("mousePressed", 0), ("mouseMoved", pixels), ("mouseReleased", pixels)]:
        tab.send("Input.dispatchMouseEvent", type=kind, x=x - moved, y=y, button=button, clickCount=1)


with open_tab() as tab:
    tab.resize(1366, 768)
    tab.visit("/?fair=1")
    tab.press("d")
    for pixels, button in [(69, "left"), (100, "right")]:
        drag_card_left(tab, pixels, button)
        tab.expect_text(".pot text, .held:not(.dragged) .face p", "0 | 1 carrot")

    drag_card_left(tab, 70, "left")
    tab.expect_text(".cart-left text", "0 | 1 | 0")
    tab.expect_text(".pot text, .face p", "2")
