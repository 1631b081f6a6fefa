#!/usr/bin/env python3
"""Checks that the stage has room for the longest figures that a hunch or an offer can show."""
import chromium

chromium.check("steady.html?longest")
