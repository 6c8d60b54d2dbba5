"""Drives Chromium for the scripts in this folder."""
import functools
import http.server
import itertools
import json
import os
import pathlib
import shutil
import signal
import subprocess
import sys
import tempfile
import threading
import time

FIELD = "#message"
OUTLINE_ONLY = "Outline only, to cut from your own paper"

CLICK_LABELED = """text => {
  [...document.querySelectorAll("button, label")].find(it => it.textContent == text).click()
}"""

MIDDLE_OF = """selector => {
  const box = document.querySelector(selector).getBoundingClientRect()
  return JSON.stringify([box.x + box.width / 2, box.y + box.height / 2])
}"""


class Browser:
    """One tab, driven through the DevTools protocol. `site` is the built page's address."""

    def __init__(self, program, profile, site):
        self.site, self.visits = site, itertools.count()
        flags = ["--headless", "--remote-debugging-pipe", "--disable-background-networking",
                 "--window-size=1600,1200", f"--user-data-dir={profile}"]
        if os.geteuid() == 0:
            flags.append("--no-sandbox")  # As in the page tests, since it has none for root.
        self.process = subprocess.Popen(
            ["sh", "-c", 'exec "$@" 3<&0 4>&1 >/dev/null 2>&1', "sh", program, *flags],
            stdin=subprocess.PIPE, stdout=subprocess.PIPE)
        self.unread, self.session = b"", {}
        tab = self.call("Target.createTarget", url="about:blank")
        self.session = self.call("Target.attachToTarget", flatten=True, **tab)

    def call(self, method, **params):
        request = {"id": 1, "method": method, "params": params, **self.session}
        self.process.stdin.write(json.dumps(request).encode() + b"\0")
        self.process.stdin.flush()
        while True:
            while b"\0" not in self.unread:
                self.unread += self.process.stdout.read1() or sys.exit("Chromium stopped")
            message, self.unread = self.unread.split(b"\0", 1)
            reply = json.loads(message)
            if "id" in reply:
                assert "error" not in reply and "exceptionDetails" not in reply["result"], reply
                return reply["result"]

    def run(self, function, *arguments):
        code = f"({function})(...{json.dumps(arguments)})"
        reply = self.call("Runtime.evaluate", expression=code, awaitPromise=True)
        return reply["result"].get("value")

    def wait_for(self, selector):
        is_there = "s => document.readyState == 'complete' && !!document.querySelector(s)"
        wait_until(lambda: self.run(is_there, selector))

    def visit(self, address):
        self.call("Page.navigate", url=address)
        wait_until(lambda: self.run("() => location.href") == address)

    def load(self):
        """Each load has an address of its own, so that the last can't be mistaken for it."""
        self.visit(f"{self.site}?{next(self.visits)}")
        self.wait_for(FIELD)

    def open_page(self, design=None):
        """A first visit, or else one that finds this design kept."""
        self.call("Storage.clearDataForOrigin", origin=self.site, storageTypes="local_storage")
        self.load()
        if design:
            self.run("design => localStorage.setItem('design', design)", json.dumps(design))
            self.load()

    def click_labeled(self, text):
        """Presses the button, the tab or the tick box that has just these words."""
        self.run(CLICK_LABELED, text)

    def click(self, selector):
        self.wait_for(selector)
        self.run("s => document.querySelector(s).click()", selector)

    def click_by_mouse(self, selector):
        """Unlike `click`, this moves the focus."""
        x, y = json.loads(self.run(MIDDLE_OF, selector))
        for kind in ["mousePressed", "mouseReleased"]:
            self.call("Input.dispatchMouseEvent", type=kind, x=x, y=y, button="left", clickCount=1)

    def press(self, key, code, modifiers=0, **rest):
        """Presses the key with this name and Windows code."""
        event = {"key": key, "windowsVirtualKeyCode": code, "modifiers": modifiers}
        self.call("Input.dispatchKeyEvent", type="keyDown", **event, **rest)
        self.call("Input.dispatchKeyEvent", type="keyUp", **event)

    def save(self, file):
        """Presses Save the picture, and waits for it to arrive as this file."""
        self.call("Browser.setDownloadBehavior", behavior="allow", downloadPath=str(file.parent))
        self.click_labeled("Save the picture")
        wait_until(lambda: file.exists() and b"</svg>" in file.read_bytes())

    def close(self):
        self.process.stdin.close()  # Chromium ends when its pipe does.
        try:
            self.process.wait(20)
        except subprocess.TimeoutExpired:
            self.process.kill()


def wait_until(is_ready):
    while not is_ready():
        time.sleep(0.05)


class Site(http.server.SimpleHTTPRequestHandler):
    def log_message(self, *_):
        pass


def drive(check):
    """Calls `check` with a browser and an empty folder."""
    names = [os.environ.get("CHROME_PATH", ""), "chromium", "chromium-browser", "google-chrome"]
    program = next(filter(None, map(shutil.which, names)), None) or sys.exit("No Chromium found")
    signal.signal(signal.SIGALRM, lambda *_: sys.exit("It took too long"))
    signal.alarm(180)

    handler = functools.partial(Site, directory=os.environ["SITE"])
    server = http.server.ThreadingHTTPServer(("127.0.0.1", 0), handler)
    threading.Thread(target=server.serve_forever, daemon=True).start()
    with tempfile.TemporaryDirectory(ignore_cleanup_errors=True) as name:
        browser = Browser(program, f"{name}/profile", f"http://127.0.0.1:{server.server_port}/")
        try:
            check(browser, pathlib.Path(name))
        finally:
            browser.close()
