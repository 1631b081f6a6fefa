#!/usr/bin/env python3
"""Checks that no part of the built page's markup gives away a round's tastes or undrawn cards.

A page test can't list an element's attributes, so it would miss a secret in a class, a style or a
coordinate. This has Chromium open twins.html, which compares whole documents.
"""
import chromium

chromium.check("twins.html")
