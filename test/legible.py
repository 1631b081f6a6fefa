#!/usr/bin/env python3
"""Checks that text stands out from its background. A page test can't read a color."""
import chromium

chromium.check("legible.html")
