#!/usr/bin/env python3
"""Checks that the page reopens after a crash just as it does after an ordinary quit, however far
back the crash went and whatever is pressed while the saves are on their way."""
import chromium

chromium.check("reopening.html")
