#!/usr/bin/env python3
"""Checks that no part of the built page's markup gives away a round's tastes or undrawn cards.

A page test can't list an element's attributes, so it would miss a secret in a class, a style or a
coordinate. This has Chromium open twins.html, which compares whole documents.
"""
import http.server
import os
import queue
import shutil
import signal
import subprocess
import sys
import tempfile
import threading

EXTRA_FILES = {"/twins.html": "test/twins.html", "/twins.json": "site/src/twins.json"}
verdicts = queue.Queue()


class Handler(http.server.SimpleHTTPRequestHandler):
    def __init__(self, *args):
        super().__init__(*args, directory=os.environ["SITE"])

    def translate_path(self, path):
        return EXTRA_FILES.get(path) or super().translate_path(path)

    def do_POST(self):
        problem = self.rfile.read(int(self.headers["Content-Length"])).decode()
        self.send_response(204)
        self.end_headers()
        verdicts.put(problem)

    def log_message(self, *args):
        pass


def chromium_command(profile):
    names = [os.environ.get("CHROME_PATH"), os.environ.get("CHROME"), "chromium", "google-chrome"]
    found = [name for name in names if name and shutil.which(name)]
    if not found:
        sys.exit("Chromium wasn't found. Set CHROME_PATH.")

    command = [found[0], "--headless", "--disable-background-networking", "--disable-dev-shm-usage"]
    # This is how Stet's own page tests are told that Chromium's sandbox can't run here.
    if os.environ.get("STET_NO_BROWSER_SANDBOX"):
        command.append("--no-sandbox")
    return command + [f"--user-data-dir={profile}"]


def main():
    server = http.server.ThreadingHTTPServer(("127.0.0.1", 0), Handler)
    threading.Thread(target=server.serve_forever, daemon=True).start()
    address = f"http://127.0.0.1:{server.server_port}/twins.html"
    with tempfile.TemporaryDirectory(ignore_cleanup_errors=True) as profile:
        browser = subprocess.Popen(
            chromium_command(profile) + [address], stderr=subprocess.DEVNULL, start_new_session=True
        )
        try:
            problem = verdicts.get(timeout=120)
        except queue.Empty:
            problem = "The twins weren't all played within two minutes."
        finally:
            os.killpg(browser.pid, signal.SIGKILL)
            browser.wait()

    if problem:
        sys.exit(problem)


main()
