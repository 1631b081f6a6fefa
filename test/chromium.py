"""Drives the built page in Chromium, for the checks that a page test in site/src can't make.

Every script here opens a tab with `open_tab`, and plays in it with real key presses. What has to be
measured inside the page goes in a .js file, which `Tab.add_scripts` loads.
"""
import contextlib
import functools
import http.server
import json
import os
import pathlib
import shutil
import signal
import subprocess
import sys
import tempfile
import threading
import time

SIDE_KEYS = {"L": "ArrowLeft", "R": "ArrowRight"}

# These add one card, bank it, and go on to the next donkey.
ONE_CARD_ROUND = ["d", "ArrowLeft", "b", "n"]


class Handler(http.server.SimpleHTTPRequestHandler):
    def do_GET(self):
        if self.path != "/blank":
            return super().do_GET()
        self.send_response(200)
        self.send_header("Content-Type", "text/html")
        self.end_headers()
        self.wfile.write(b"<!doctype html><body>")

    def log_message(self, *args):
        pass


@functools.cache
def site():
    """The built site's address. It's served from the first call until the script ends."""
    handler = functools.partial(Handler, directory=os.environ["SITE"])
    server = http.server.ThreadingHTTPServer(("127.0.0.1", 0), handler)
    threading.Thread(target=server.serve_forever, daemon=True).start()
    return f"http://127.0.0.1:{server.server_port}"


def chromium_command(profile):
    names = [os.environ.get("CHROME_PATH"), os.environ.get("CHROME"), "chromium", "google-chrome"]
    found = [name for name in names if name and shutil.which(name)]
    if not found:
        sys.exit("Chromium wasn't found. Set CHROME_PATH.")

    command = [found[0], "--headless", "--disable-background-networking", "--disable-dev-shm-usage"]
    # This is how Stet's own page tests are told that Chromium's sandbox can't run here.
    if os.environ.get("STET_NO_BROWSER_SANDBOX"):
        command.append("--no-sandbox")
    return command + [f"--user-data-dir={profile}"]


def new_profile():
    return tempfile.TemporaryDirectory(ignore_cleanup_errors=True)


@contextlib.contextmanager
def open_tab(profile=None):
    """A blank tab, with a new profile unless one is given. Chromium is then killed, as in a crash."""
    with contextlib.nullcontext(profile) if profile else new_profile() as folder:
        browser = Browser(folder)
        try:
            yield Tab(browser)
        finally:
            browser.kill()


class Browser:
    """A Chromium that takes commands by its DevTools protocol."""

    def __init__(self, profile):
        self.count = 0
        self.unread = b""
        # Chromium reads its commands from descriptor 3, and answers on 4.
        self.process = subprocess.Popen(
            ["sh", "-c", 'exec "$@" 3<&0 4>&1 >/dev/null', "sh"]
            + chromium_command(profile)
            + ["--remote-debugging-pipe", "about:blank"],
            stdin=subprocess.PIPE,
            stdout=subprocess.PIPE,
            stderr=subprocess.DEVNULL,
            bufsize=0,
            start_new_session=True,
        )

    def kill(self):
        os.killpg(self.process.pid, signal.SIGKILL)
        self.process.wait()

    def send(self, method, params, **session):
        self.count += 1
        command = {"id": self.count, "method": method, "params": params, **session}
        self.process.stdin.write(json.dumps(command).encode() + b"\0")
        while True:
            while b"\0" not in self.unread:
                self.unread += self.process.stdout.read(1 << 16) or sys.exit("Chromium has gone.")
            text, self.unread = self.unread.split(b"\0", 1)
            reply = json.loads(text)
            if reply.get("id") == self.count:
                return reply["result"] if "result" in reply else sys.exit(f"{method}: {reply}")


class Tab:
    def __init__(self, browser):
        self.browser = browser
        self.context = {}
        target = browser.send("Target.createTarget", {"url": "about:blank"})
        self.session = browser.send("Target.attachToTarget", {"flatten": True, **target})
        self.send("Page.enable")

    def send(self, method, **params):
        return self.browser.send(method, params, **self.session)

    def resize(self, width, height, is_phone=False):
        device = {"deviceScaleFactor": 2 if is_phone else 1, "mobile": is_phone}
        self.send("Emulation.setDeviceMetricsOverride", width=width, height=height, **device)

    def start_loading(self, address):
        self.context = {}
        self.send("Page.navigate", url=site() + address)

    def visit(self, address):
        self.start_loading(address)
        self.wait_until_playable()

    def visit_in_frame(self, address):
        """Plays in a frame, which unlike the window can be resized without waiting for a paint."""
        self.leave_game()
        self.run(f"""new Promise(onload => document.body.append(
          Object.assign(document.createElement("iframe"), {{ onload, src: {address!r}, style: "border: 0" }})
        )).then(() => frames[0].focus())""")
        [child] = self.send("Page.getFrameTree")["frameTree"]["childFrames"]
        world = self.send("Page.createIsolatedWorld", frameId=child["frame"]["id"])
        self.context = {"contextId": world["executionContextId"]}
        self.wait_until_playable()

    def wait_until_playable(self):
        self.wait_for("main:not([aria-busy=true])")

    def leave_game(self):
        """Goes to a page that shares the game's storage, and does nothing with it."""
        self.start_loading("/blank")
        self.expect("location.pathname + ' ' + document.readyState", "/blank complete")

    def erase_storage(self):
        """Leaves the game with nothing saved, and with the sound off, which makes long play quicker."""
        self.leave_game()
        self.send("Storage.clearDataForOrigin", origin=site(), storageTypes="all")
        self.run("localStorage.sound = 'false'")

    def run(self, script):
        options = {"awaitPromise": True, "returnByValue": True, **self.context}
        reply = self.send("Runtime.evaluate", expression=script, **options)
        if "exceptionDetails" in reply:
            sys.exit(reply["result"]["description"])
        return reply["result"].get("value")

    def add_scripts(self, *names):
        """Runs these files of test/ in the page that's open."""
        for name in names:
            self.run(pathlib.Path(__file__).with_name(name).read_text(encoding="utf-8"))

    def count(self, selector):
        return self.run(f"document.querySelectorAll({selector!r}).length")

    def box_of(self, selector):
        return self.run(f"document.querySelector({selector!r}).getBoundingClientRect().toJSON()")

    def next_frame(self):
        self.run("new Promise(requestAnimationFrame)")

    def expect(self, script, wanted, problem=None):
        """Waits until the script gives this answer."""
        deadline = time.monotonic() + 20
        while (found := self.run(script)) != wanted:
            if time.monotonic() > deadline:
                sys.exit(problem or f"{script} is {found!r}, and should be {wanted!r}")
            time.sleep(0.02)

    def wait_for(self, selector):
        self.expect(f"document.querySelector({selector!r}) !== null", True)

    def expect_text(self, selector, text):
        matches = f"[...document.querySelectorAll({selector!r})]"
        self.expect(f"{matches}.map(it => it.textContent).join(' | ')", text)

    @contextlib.contextmanager
    def expect_change(self, cause):
        self.run("var markupBefore = document.documentElement.outerHTML")
        yield
        self.next_frame()
        self.expect("document.documentElement.outerHTML !== markupBefore", True, f"{cause} did nothing")

    def try_key(self, key):
        """Presses a key that may do nothing."""
        # The page goes by a key's name, but the browser closes a dialog only for Escape's code.
        code = 27 if key == "Escape" else 0
        for kind in ["keyDown", "keyUp"]:
            self.send("Input.dispatchKeyEvent", type=kind, key=key, windowsVirtualKeyCode=code)

    def press(self, *keys):
        """Presses each key, and waits for it to change the page."""
        for key in keys:
            with self.expect_change(f"Pressing {key}"):
                self.try_key(key)

    def click(self, selector):
        """Sends the first match a click, wherever it is, and waits for that to change the page."""
        click = "new MouseEvent('click', { bubbles: true })"
        with self.expect_change(f"Clicking {selector}"):
            self.run(f"document.querySelector({selector!r}).dispatchEvent({click})")

    def deal(self, sides):
        for side in sides:
            self.press("d", SIDE_KEYS[side])

    def win_rounds(self, count):
        self.press(*ONE_CARD_ROUND * count)
