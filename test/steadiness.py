"""What the steady*.py scripts share."""
from chromium import SIDE_KEYS

# Each of fair 1's donkeys stays for these cards.
ROUNDS = ["LLLLLRLLRR", "LLLLL", "LRL", "LLLLR", "LL"]


def open_fair_one(tab):
    tab.erase_storage()
    tab.visit_in_frame("/?fair=1")
    tab.add_scripts("steady.js")


def keys_for(tab, sides):
    """Every other card is played with a new hunch, if there's a solid dot left to take."""
    for card, side in enumerate(sides):
        if card % 2 == 0 and tab.count(".dot:has(.solid):not(:has(.hunch))"):
            yield "h"
        yield from ["d", "p", SIDE_KEYS[side]]
