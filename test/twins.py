#!/usr/bin/env python3
"""Checks that no part of the built page's markup gives away a round's tastes or undrawn cards.

A page test can't list an element's attributes, so it would miss a secret in a class, a style or a
coordinate. This compares whole documents.
"""
import json
import os
import pathlib
import sys

from chromium import SIDE_KEYS, open_tab

DONKEYS = ["clover", "biscuit", "plato", "nettle", "duchess"]


def play(tab, number, twins, hunch):
    """Returns the whole document after each move, and the true tastes. A hunch is its dot's tip."""

    def markup():
        return tab.run("document.documentElement.outerHTML").replace(f"Fair no. {number}", "", 1)

    tab.erase_storage()
    tab.visit(f"/?fair={number}")
    tab.win_rounds(DONKEYS.index(twins["donkey"]))
    seen = [markup()]
    if hunch:
        tab.click(f'[data-tip="{hunch}"]')
        seen.append(markup())

    for key in [key for side in twins["sides"] for key in ["d", "p", SIDE_KEYS[side]]] + ["b"]:
        tab.press(key)
        seen.append(markup())

    return seen, tab.run("document.querySelector('.dot:has(.truth)').dataset.tip")


def compare(tab, twins, hunch=None):
    """Returns the first twin's tastes."""
    (first, truth), (second, _) = [play(tab, number, twins, hunch) for number in twins["fairs"]]
    if first.pop() == second.pop():
        sys.exit(f"{twins['donkey']}: banking revealed nothing")

    for moves, pair in enumerate(zip(first, second)):
        if pair[0] != pair[1]:
            at = len(os.path.commonprefix(pair))
            excerpts = "\n".join(markup[max(at - 80, 0) : at + 40] for markup in pair)
            sys.exit(f"{twins['donkey']} differs after {moves} moves:\n{excerpts}")

    return truth


with open_tab() as tab:
    for twins in json.loads(pathlib.Path("site/src/twins.json").read_text()):
        truth = compare(tab, twins)

        # This hunch is right for one twin, and wrong for the other.
        compare(tab, twins, hunch=truth)
