#!/usr/bin/env python3
"""Checks that the page says so if the browser refuses to copy a link, as a page test's never does."""
from chromium import new_profile
from devtools import Tab

with new_profile() as profile, Tab(profile) as tab:
    tab.send("Browser.setPermission", permission={"name": "clipboard-write"}, setting="denied")
    tab.visit("/?fair=999999")
    tab.run("document.querySelector('footer button').click()")
    tab.expect_text(".toast span", "The link couldn’t be copied. Send this page’s address instead.")
