#!/usr/bin/env python3
"""Checks that the page reopens after a crash just as it does after an ordinary quit, however far
back the crash went and whatever is pressed while the saves are on their way."""
import json
import sys
import time

from chromium import ONE_CARD_ROUND, Tab, open_tab, site


def play(tab, number, *stretches):
    """Gives what localStorage holds after each stretch of keys."""
    moments = []
    tab.visit(f"/?fair={number}")
    for keys in stretches:
        tab.press(*keys)
        moments.append(tab.run("({ ...localStorage })"))

    # This lets the last save reach IndexedDB.
    time.sleep(3)
    return moments


def play_and_list_moments(tab):
    """A crash takes localStorage back to one of these moments, and leaves IndexedDB as it was."""
    # The second has moves that a later save went against, as when two tabs disagree.
    tab.erase_storage()
    moments = [{}] + play(tab, 1, ["d", "ArrowRight"])
    tab.erase_storage()
    moments += play(tab, 1, ["d"], ["ArrowLeft", "h"], ["b"], ["n"] + ONE_CARD_ROUND * 4)
    return moments + play(tab, 2, ONE_CARD_ROUND, ["d", "ArrowLeft"])


def go_back_to(tab, moment):
    tab.leave_game()
    tab.run(f"localStorage.clear(); void Object.assign(localStorage, {json.dumps(moment)})")


def load(tab, address):
    """Doesn't wait for the saved play."""
    tab.start_loading(address)
    tab.wait_for(".page")
    tab.add_scripts("reopening.js")


def press_everything(tab):
    for key in ["n", "h", "c", "b", "d", "p", "ArrowLeft", "ArrowRight"]:
        tab.try_key(key)
    tab.run("clickEverything()")
    time.sleep(0.3)
    shown = tab.run("document.querySelector('footer > span').textContent")
    tab.expect("copiedLink", shown.replace("Fair no. ", f"{site()}/?fair="))


def settled_outcome(tab):
    time.sleep(0.2)
    tab.wait_until_playable()
    return tab.run("outcome()")


with open_tab() as disk:
    # This tab outlasts the other's reloads, so it can hold up the saves throughout.
    disk.leave_game()
    disk.add_scripts("reopening.js")

    tab = Tab(disk.browser)
    *out_of_date, at_quitting = play_and_list_moments(tab)
    for address in ["/?fair=1", "/?fair=2", "/?fair=3", "/", "/?fair=hay"]:
        go_back_to(tab, at_quitting)
        load(tab, address)
        wanted = settled_outcome(tab)
        for index, moment in enumerate(out_of_date):
            go_back_to(tab, moment)
            disk.run("keepDiskBusy()")
            load(tab, address)
            press_everything(tab)
            # An impatient player reloads whatever the address is by then.
            if index % 2 == 1:
                load(tab, tab.run("location.pathname + location.search"))
            disk.run("isDiskBusy = false")

            if (found := settled_outcome(tab)) != wanted:
                sys.exit(f"{address}, from moment {index}, gave:\n{found}\n\nAn ordinary quit gave:\n{wanted}")
