"""Drives Chromium by its DevTools protocol, which can press real keys and emulate a device."""
import json
import os
import signal
import subprocess
import sys
import time

import chromium

site = chromium.serve()


class Tab:
    """The only tab of a Chromium that's killed, as in a crash, when its `with` block ends."""

    def __init__(self, profile):
        self.session = {}
        self.count = 0
        self.unread = b""
        # Chromium reads its commands from descriptor 3, and answers on 4.
        self.browser = subprocess.Popen(
            ["sh", "-c", 'exec "$@" 3<&0 4>&1 >/dev/null', "sh"]
            + chromium.chromium_command(profile)
            + ["--remote-debugging-pipe", "about:blank"],
            stdin=subprocess.PIPE,
            stdout=subprocess.PIPE,
            stderr=subprocess.DEVNULL,
            bufsize=0,
            start_new_session=True,
        )

    def __enter__(self):
        target = self.send("Target.createTarget", url="about:blank")
        self.session = self.send("Target.attachToTarget", flatten=True, **target)
        self.send("Page.enable")
        return self

    def __exit__(self, *_):
        os.killpg(self.browser.pid, signal.SIGKILL)
        self.browser.wait()

    def send(self, method, **params):
        self.count += 1
        command = {"id": self.count, "method": method, "params": params, **self.session}
        self.browser.stdin.write(json.dumps(command).encode() + b"\0")
        while True:
            while b"\0" not in self.unread:
                self.unread += self.browser.stdout.read(1 << 16) or sys.exit("Chromium has gone.")
            text, self.unread = self.unread.split(b"\0", 1)
            reply = json.loads(text)
            if reply.get("id") == self.count:
                return reply["result"] if "result" in reply else sys.exit(f"{method}: {reply}")

    def run(self, script):
        reply = self.send("Runtime.evaluate", expression=script, awaitPromise=True, returnByValue=True)
        if "exceptionDetails" in reply:
            sys.exit(reply["result"]["description"])
        return reply["result"].get("value")

    def start_loading(self, address):
        self.send("Page.navigate", url=site + address)

    def visit(self, address):
        self.start_loading(address)
        self.expect("document.querySelectorAll('main:not([aria-busy=true])').length", 1)

    def expect(self, script, wanted):
        """Waits until the script gives this answer."""
        deadline = time.monotonic() + 20
        while (found := self.run(script)) != wanted:
            if time.monotonic() > deadline:
                sys.exit(f"{script} is {found!r}, and should be {wanted!r}")
            time.sleep(0.02)

    def expect_text(self, selector, text):
        matches = f"[...document.querySelectorAll({json.dumps(selector)})]"
        self.expect(f"{matches}.map(it => it.textContent).join(' | ')", text)

    def press(self, *keys):
        for key in keys:
            for kind in ["keyDown", "keyUp"]:
                self.send("Input.dispatchKeyEvent", type=kind, key=key)

    def deal(self, sides):
        for side in sides:
            self.press("d", "ArrowLeft" if side == "L" else "ArrowRight")

    def win_rounds(self, count):
        """Deals each donkey one card left, banks, and goes on."""
        for _ in range(count):
            self.deal("L")
            self.press("b", "n")
