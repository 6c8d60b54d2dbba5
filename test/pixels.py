#!/usr/bin/env python3
"""Has Chromium draw the built page, its printout and its saved files.

A page test can't see colors, so a style could hide the words without failing one. Here a part of a
picture counts as showing if hiding it plainly changes the pixels.
"""
import functools
import http.server
import json
import os
import pathlib
import shutil
import signal
import subprocess
import sys
import tempfile
import threading
import time

LEAST_PIXELS = 200

COUNT_CHANGES = """async (...pictures) => {
  const [before, after] = await Promise.all(pictures.map(async png => {
    const bytes = Uint8Array.from(atob(png), character => character.charCodeAt(0))
    const image = await createImageBitmap(new Blob([bytes]))
    const canvas = new OffscreenCanvas(image.width, image.height).getContext("2d")
    canvas.drawImage(image, 0, 0)
    return canvas.getImageData(0, 0, image.width, image.height).data
  }))
  let count = 0
  for (let green = 1; green < before.length; green += 4) {
    if (Math.abs(before[green] - after[green]) > 40) count++
  }
  return count
}"""


class Browser:
    """One tab, driven through the DevTools protocol."""

    def __init__(self, program, profile):
        flags = ["--headless", "--remote-debugging-pipe", "--disable-background-networking",
                 "--window-size=1600,1200", f"--user-data-dir={profile}"]
        if os.geteuid() == 0:
            flags.append("--no-sandbox")  # As in the page tests, since it has none for root.
        self.process = subprocess.Popen(
            ["sh", "-c", 'exec "$@" 3<&0 4>&1 >/dev/null 2>&1', "sh", program, *flags],
            stdin=subprocess.PIPE, stdout=subprocess.PIPE)
        self.unread, self.session = b"", {}
        tab = self.call("Target.createTarget", url="about:blank")
        self.session = self.call("Target.attachToTarget", flatten=True, **tab)

    def call(self, method, **params):
        request = {"id": 1, "method": method, "params": params, **self.session}
        self.process.stdin.write(json.dumps(request).encode() + b"\0")
        self.process.stdin.flush()
        while True:
            while b"\0" not in self.unread:
                self.unread += self.process.stdout.read1() or sys.exit("Chromium stopped")
            message, self.unread = self.unread.split(b"\0", 1)
            reply = json.loads(message)
            if "id" in reply:
                assert "error" not in reply and "exceptionDetails" not in reply["result"], reply
                return reply["result"]

    def run(self, function, *arguments):
        code = f"({function})(...{json.dumps(arguments)})"
        reply = self.call("Runtime.evaluate", expression=code, awaitPromise=True)
        return reply["result"].get("value")

    def wait_for(self, selector):
        is_there = "s => document.readyState == 'complete' && !!document.querySelector(s)"
        wait_until(lambda: self.run(is_there, selector))

    def click(self, selector):
        self.wait_for(selector)
        self.run("s => document.querySelector(s).click()", selector)

    def expect_to_show(self, name, selector):
        self.wait_for(selector)
        pictures = []
        for visibility in ["hidden", ""]:
            self.run("(s, v) => document.querySelector(s).style.visibility = v",
                     selector, visibility)
            pictures.append(self.call("Page.captureScreenshot")["data"])
        pixels = self.run(COUNT_CHANGES, *pictures)
        print(f"{name}: {pixels} pixels")
        assert pixels >= LEAST_PIXELS, f"{name} can't be seen"

    def close(self):
        self.process.stdin.close()  # Chromium ends when its pipe does.
        try:
            self.process.wait(20)
        except subprocess.TimeoutExpired:
            self.process.kill()


def wait_until(is_ready):
    while not is_ready():
        time.sleep(0.05)


def look(browser, address, folder):
    browser.call("Page.navigate", url=address)
    for place, group in [("the apple", ".uncut"), ("the table", ".landed")]:
        browser.expect_to_show(f"The peel on {place}", f"{group} .paper")
        browser.expect_to_show(f"The words on {place}", f"{group} .holes")

    files = {kind: folder / kind / "one-long-peel-ornament.svg" for kind in ["colored", "outline"]}
    for kind, file in files.items():
        if kind == "outline":
            browser.click(".keeping [type=checkbox]")
            browser.wait_for(".lines-only")
        browser.call("Browser.setDownloadBehavior", behavior="allow", downloadPath=str(file.parent))
        browser.click(".keeping button")
        wait_until(lambda: file.exists() and b"</svg>" in file.read_bytes())
        browser.call("Emulation.setEmulatedMedia", media="print")
        browser.expect_to_show(f"The peel in the {kind} printout", ".sheet .paper")
        browser.expect_to_show(f"The words in the {kind} printout", ".sheet .holes")
        browser.call("Emulation.setEmulatedMedia", media="")

    for kind, file in files.items():
        browser.call("Page.navigate", url=file.as_uri())
        wait_until(lambda: browser.run("() => location.href") == file.as_uri())
        browser.expect_to_show(f"The peel in the {kind} file", "path:first-of-type")
        browser.expect_to_show(f"The words in the {kind} file", "path:last-of-type")


class Site(http.server.SimpleHTTPRequestHandler):
    def log_message(self, *_):
        pass


def main():
    names = [os.environ.get("CHROME_PATH", ""), "chromium", "chromium-browser", "google-chrome"]
    program = next(filter(None, map(shutil.which, names)), None) or sys.exit("No Chromium found")
    signal.signal(signal.SIGALRM, lambda *_: sys.exit("It took too long"))
    signal.alarm(180)

    handler = functools.partial(Site, directory=os.environ["SITE"])
    server = http.server.ThreadingHTTPServer(("127.0.0.1", 0), handler)
    threading.Thread(target=server.serve_forever, daemon=True).start()
    with tempfile.TemporaryDirectory(ignore_cleanup_errors=True) as name:
        browser = Browser(program, f"{name}/profile")
        try:
            look(browser, f"http://127.0.0.1:{server.server_port}/", pathlib.Path(name))
        finally:
            browser.close()


main()
