#!/usr/bin/env python3
"""Checks that a fair and the best score outlast a browser that's killed, which no page test can."""
import chromium

chromium.check("crash.html?before", "crash.html?after")
