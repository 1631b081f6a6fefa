#!/usr/bin/env python3
"""Checks that a pinch zooms the page, even on the card in hand, which a page test can't see."""
import time

from chromium import open_tab

UNZOOMABLE = """[...document.querySelectorAll("*")]
  .filter(it => !/auto|manipulation|pinch-zoom/.test(getComputedStyle(it).touchAction))
  .map(it => it.getAttribute("class"))"""


def touch(tab, kind, *points):
    fingers = [{"id": finger, "x": x, "y": y} for finger, (x, y) in enumerate(points)]
    tab.send("Input.dispatchTouchEvent", type=kind, touchPoints=fingers)


def slide_on_card(tab, *paths):
    """Each finger's path is from and to so many pixels right of the card's middle."""
    tab.run("document.querySelector('.held').scrollIntoView({ block: 'center' })")
    time.sleep(0.5)
    box = tab.box_of(".held")
    x, y = box["x"] + box["width"] / 2, box["y"] + box["height"] / 2 - tab.run("visualViewport.offsetTop")
    for count in range(len(paths)):
        touch(tab, "touchStart", *[(x + start, y) for start, _ in paths[: count + 1]])
    for step in range(1, 11):
        touch(tab, "touchMove", *[(x + start + (end - start) * step / 10, y) for start, end in paths])
    touch(tab, "touchEnd")


for first in [-1, 1]:
    with open_tab() as tab:
        tab.resize(390, 664, is_phone=True)
        tab.send("Emulation.setTouchEmulationEnabled", enabled=True, maxTouchPoints=5)
        tab.visit("/?fair=1")
        tab.win_rounds(2)
        tab.deal("LLLL")
        tab.press("d")
        tab.expect(UNZOOMABLE, [])

        slide_on_card(tab, (20 * first, 110 * first), (-20 * first, -110 * first))
        tab.expect_text(".pot text, .face p", "60 | 1 hay, 2 thistles")
        tab.expect("visualViewport.scale > 1.5", True)

        tab.send("Emulation.setPageScaleFactor", pageScaleFactor=1)
        slide_on_card(tab, (0, 110))
        tab.expect_text(".pot text, .face p", "90")
        tab.expect("document.querySelectorAll('.donkey.ears-level').length", 1)
