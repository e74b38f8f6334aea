"""Serves the built site on the loopback address, and drives Chromium over its debugging pipe."""
import contextlib
import functools
import http.server
import json
import os
import shutil
import subprocess
import sys
import tempfile
import threading
import time

# Every stop, by its number, and a long code of each size.
PUZZLES = [*range(1, 13), "sniffle-999999999", "sneeze-482637352", "hurricane-999999999"]


class Page:
    def __init__(self, url, commands, replies):
        self.url, self.commands, self.replies = url, commands, replies
        self.last_id, self.unread, self.session = 0, b"", {}
        target = self.send("Target.createTarget", url="about:blank")["targetId"]
        self.session = self.send("Target.attachToTarget", targetId=target, flatten=True)

    def send(self, method, **params):
        self.last_id += 1
        message = {"id": self.last_id, "method": method, "params": params, **self.session}
        self.commands.write(json.dumps(message).encode() + b"\0")
        self.commands.flush()
        while True:
            while b"\0" not in self.unread:
                self.unread += self.replies.read1() or sys.exit("Chromium has gone")
            text, self.unread = self.unread.split(b"\0", 1)
            reply = json.loads(text)
            if reply.get("id") == self.last_id:
                assert "error" not in reply, reply
                return reply["result"]

    def run(self, script):
        reply = self.send("Runtime.evaluate", expression=script, returnByValue=True, awaitPromise=True)
        assert "exceptionDetails" not in reply, reply
        return reply["result"].get("value")

    def has(self, selector):
        return self.run(f"document.querySelector({json.dumps(selector)}) !== null")

    def wait_for(self, selector):
        deadline = time.monotonic() + 60
        while not self.has(selector):
            assert time.monotonic() < deadline, f"{selector} never appeared"
            time.sleep(0.05)

    def click(self, selector):
        self.wait_for(selector)
        self.run(f"document.querySelector({json.dumps(selector)}).click()")

    def resize(self, width, height):
        self.send("Emulation.setDeviceMetricsOverride",
                  width=width, height=height, deviceScaleFactor=1, mobile=False)

    def set_text_size(self, pixels):
        """Changes the browser's own setting, which media queries follow as well as the page."""
        self.send("Page.setFontSizes", fontSizes={"standard": pixels})

    def open(self, width, height, motion):
        """Loads the page as a new visitor, with `motion` as their prefers-reduced-motion."""
        self.send("Page.navigate", url="about:blank")
        self.send("Storage.clearDataForOrigin", origin=self.url, storageTypes="all")
        self.resize(width, height)
        self.send("Emulation.setEmulatedMedia",
                  features=[{"name": "prefers-reduced-motion", "value": motion}])
        self.send("Page.navigate", url=self.url)
        self.wait_for(".tile")

    def enter_code(self, code):
        """Types a code in Puzzles, which has to be open, and presses Open."""
        self.wait_for(".code-box input")
        self.run("document.querySelector('.code-box input').select()")
        self.send("Input.insertText", text=code)
        self.click(".code-box button")

    def choose(self, puzzle):
        """Puts a puzzle on the table, by its stop's number or its code."""
        self.click(".masthead button")
        if isinstance(puzzle, int):
            self.click(f".stops li:nth-child({puzzle}) .stop")
        else:
            self.enter_code(puzzle)
        self.wait_for(".page:not(:has(dialog))")


class QuietHandler(http.server.SimpleHTTPRequestHandler):
    def log_message(self, *_):
        pass


@contextlib.contextmanager
def built_page():
    names = [os.environ.get("CHROME"), os.environ.get("CHROME_PATH"),
             "chromium", "chromium-browser", "google-chrome", "chrome-headless-shell"]
    program = next(filter(None, (shutil.which(name) for name in names if name)), None)
    assert program, "this test needs Chromium"

    handler = functools.partial(QuietHandler, directory=os.environ["SITE"])
    with http.server.ThreadingHTTPServer(("127.0.0.1", 0), handler) as server, \
            tempfile.TemporaryDirectory(ignore_cleanup_errors=True) as profile:
        threading.Thread(target=server.serve_forever, daemon=True).start()
        flags = ["--headless", "--remote-debugging-pipe", "--disable-background-networking",
                 "--mute-audio", f"--user-data-dir={profile}"]
        if os.environ.get("STET_NO_BROWSER_SANDBOX") == "1":
            flags.append("--no-sandbox")

        # Chromium reads commands from descriptor 3 and replies on 4, and quits when 3 is closed.
        browser = subprocess.Popen(
            ["sh", "-c", 'exec "$@" 3<&0 4>&1 </dev/null >/dev/null 2>&1', "sh", program, *flags],
            stdin=subprocess.PIPE, stdout=subprocess.PIPE)
        try:
            yield Page(f"http://127.0.0.1:{server.server_port}", browser.stdin, browser.stdout)
        finally:
            browser.terminate()
            browser.wait()
            server.shutdown()
