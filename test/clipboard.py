#!/usr/bin/env python3
"""Checks that the page says so if the browser refuses to copy a link, as a page test's never does."""
from chromium import open_tab

with open_tab() as tab:
    tab.send("Browser.setPermission", permission={"name": "clipboard-write"}, setting="denied")
    tab.visit("/?fair=999999")
    tab.click("footer button")
    tab.expect_text(".toast span", "The link couldn’t be copied. Send this page’s address instead.")
