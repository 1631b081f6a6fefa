#!/usr/bin/env python3
"""Checks that the controls keep their places through a round, at more sizes than a page test can."""
import chromium

chromium.check("steady.html?widths")
