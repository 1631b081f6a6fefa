#!/usr/bin/env python3
"""Checks that notices stand out from their backgrounds. A page test can't read a color."""
import chromium

chromium.check("legible.html")
