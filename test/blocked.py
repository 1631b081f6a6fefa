#!/usr/bin/env python3
"""Checks that the game can be played in a browser whose settings allow a site no storage."""
import json
import pathlib

from chromium import new_profile, open_tab

with new_profile() as profile:
    settings = pathlib.Path(profile, "Default", "Preferences")
    settings.parent.mkdir()
    settings.write_text(json.dumps({"profile": {"default_content_setting_values": {"cookies": 2}}}))
    with open_tab(profile) as tab:
        tab.visit("/?fair=1")
        tab.deal("L")
        tab.press("b")
        tab.expect_text(".purse strong", "2")
        tab.expect_text("[role=alert] span", "Your changes couldn't be saved on this device.")
