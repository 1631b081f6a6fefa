#!/usr/bin/env python3
"""Checks by screenshots that the page can be read in a light and a dark high-contrast theme."""
import sys

from chromium import open_tab


def open_fair_one(tab, theme):
    media = {"forced-colors": "active", "prefers-color-scheme": theme, "prefers-reduced-motion": "reduce"}
    tab.send("Emulation.setEmulatedMedia", features=[{"name": k, "value": v} for k, v in media.items()])
    tab.resize(1366, 768)
    tab.visit("/?fair=1")
    tab.add_scripts("contrast.js", "pixels.js")


def settle(tab):
    tab.next_frame()
    tab.next_frame()


def look(tab):
    settle(tab)
    tab.run(f"loadShot({tab.send('Page.captureScreenshot')['data']!r})")


def expect_legible(tab, selector):
    look(tab)
    tab.expect(f"illegibleIn({selector!r})", [])


def expect_marked(tab, count, selector, attribute):
    """So many elements match, and each would look clearly different without its mark."""
    look(tab)
    tab.run(f"var putBack = unmark({selector!r}, {attribute!r})")
    look(tab)
    if (found := tab.run("putBack()")) != count:
        sys.exit(f"{found} of {selector} look marked, and {count} should")


# What the ordinary look says by a color, a fill or a shadow, and any attribute that it depends on.
MARKS = [
    ("[aria-current=step]", "aria-current"),
    (".ladder :is(.won, .lost)", "class"),
    (".too-far circle, .dial path:last-of-type, .chance i i, .possible i", ""),
    (".hunch, .legend .half-red", ""),
    (".truth, .dot .walks", ""),
]


def expect_all_clear(tab):
    if tab.count("dialog[open]"):
        return expect_legible(tab, "dialog[open]")

    expect_legible(tab, ".page")
    for dots, looks in [(".solid:not(:has(~ .walks))", "solid"), (".hollow", "hollow")]:
        tab.expect(f"looksOfDots({dots!r})", [looks] * tab.count(dots))
    for selector, attribute in MARKS:
        if marks := tab.count(selector):
            expect_marked(tab, marks, selector, attribute)


def check_every_screen(tab):
    def check_after(*keys):
        tab.press(*keys)
        settle(tab)
        expect_all_clear(tab)

    check_after()
    check_after("?")
    check_after("Escape", "h", "d", "ArrowLeft", "d", "ArrowLeft")
    tab.deal("LLLR")
    check_after("h")
    check_after("d")
    tab.click(".ladder button")
    check_after("p")
    check_after("Escape", "ArrowLeft", "c")
    tab.press("n")
    tab.deal("LLR")
    check_after()
    tab.press("n")
    tab.win_rounds(3)
    check_after()


for theme in ["light", "dark"]:
    with open_tab() as tab:
        open_fair_one(tab, theme)
        tab.deal("LLLLLR")
        status = "The ears lean right, so that stack seems better. Bank, or draw again?"
        tab.expect_text(".commentary, .dial text", f"{status} | 95%")
        expect_legible(tab, ".commentary, .dial")
        tab.expect("looksOfDots('.solid')", ["solid"] * (4 + 1))
        tab.expect("looksOfDots('.hollow')", ["hollow"] * (6 + 1))
        expect_marked(tab, 6, ".ladder .won", "class")
        expect_marked(tab, 1, ".ladder li:nth-child(7)", "aria-current")
        expect_marked(tab, 1, ".lineup li:first-child", "aria-current")

        tab.press("b", "n")
        tab.win_rounds(1)
        tab.deal("LLLLL")
        tab.expect_text(".commentary", "Hee-haw! Plato chose the right stack, and you lost a pot of 60 coins.")
        expect_legible(tab, ".commentary, .verdict")

    with open_tab() as tab:
        open_fair_one(tab, theme)
        check_every_screen(tab)
