"""Serves the built site beside test/'s pages, and has Chromium open one until it posts a verdict."""
import http.server
import os
import queue
import shutil
import signal
import subprocess
import sys
import tempfile
import threading

verdicts = queue.Queue()


class Handler(http.server.SimpleHTTPRequestHandler):
    def translate_path(self, path):
        is_source = path.startswith(("/test/", "/site/src/"))
        self.directory = os.getcwd() if is_source else os.environ["SITE"]
        return super().translate_path(path)

    def do_POST(self):
        problem = self.rfile.read(int(self.headers["Content-Length"])).decode()
        self.send_response(204)
        self.end_headers()
        verdicts.put(problem)

    def log_message(self, *args):
        pass


def chromium_command(profile):
    names = [os.environ.get("CHROME_PATH"), os.environ.get("CHROME"), "chromium", "google-chrome"]
    found = [name for name in names if name and shutil.which(name)]
    if not found:
        sys.exit("Chromium wasn't found. Set CHROME_PATH.")

    command = [found[0], "--headless", "--disable-background-networking", "--disable-dev-shm-usage"]
    # This is how Stet's own page tests are told that Chromium's sandbox can't run here.
    if os.environ.get("STET_NO_BROWSER_SANDBOX"):
        command.append("--no-sandbox")
    return command + [f"--user-data-dir={profile}"]


def problem_at(address, profile):
    browser = subprocess.Popen(
        chromium_command(profile) + [address], stderr=subprocess.DEVNULL, start_new_session=True
    )
    try:
        return verdicts.get(timeout=120)
    except queue.Empty:
        return f"{address} gave no verdict within two minutes."
    finally:
        os.killpg(browser.pid, signal.SIGKILL)
        browser.wait()


def serve():
    """Returns the site's address."""
    server = http.server.ThreadingHTTPServer(("127.0.0.1", 0), Handler)
    threading.Thread(target=server.serve_forever, daemon=True).start()
    return f"http://127.0.0.1:{server.server_port}"


def new_profile():
    return tempfile.TemporaryDirectory(ignore_cleanup_errors=True)


def check(*pages):
    """Opens each page with the same profile, kills Chromium after each, and exits at a problem."""
    site = serve()
    with new_profile() as profile:
        for page in pages:
            if problem := problem_at(f"{site}/test/{page}", profile):
                sys.exit(problem)
