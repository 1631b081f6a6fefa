#!/usr/bin/env python3
"""Checks that the stage has room for the longest figures that a hunch or an offer can show."""
from chromium import open_tab
from steadiness import open_fair_one

with open_tab() as tab:
    open_fair_one(tab)
    tab.press("h", "d")
    tab.run("writeLongestFigures()")
    tab.run("""for (let width = 320; width < 1450; width += 3) {
      resizeFrame(width, 800);
      expectRoomForText(`the longest figures, ${width} wide`);
    }""")
