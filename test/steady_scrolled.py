#!/usr/bin/env python3
"""Checks that the controls keep their places through a round on a page that's been scrolled."""
import chromium

chromium.check("steady.html?scrolled")
