"""Opens the built site in Chromium's mobile emulation, through the DevTools protocol."""
import contextlib
import functools
import http.server
import json
import os
import shutil
import subprocess
import tempfile
import threading
import time


class Site(http.server.SimpleHTTPRequestHandler):
    def log_message(self, *_):
        pass


@contextlib.contextmanager
def browser():
    site = functools.partial(Site, directory=os.environ["SITE"])
    server = http.server.ThreadingHTTPServer(("127.0.0.1", 0), site)
    threading.Thread(target=server.serve_forever, daemon=True).start()
    program = os.environ.get("CHROME") or os.environ.get("CHROME_PATH") or shutil.which("chromium")
    with tempfile.TemporaryDirectory(ignore_cleanup_errors=True) as profile:
        # Chromium talks on descriptors 3 and 4. Its sandbox can't start in most containers, and it
        # only opens our own page.
        process = subprocess.Popen(
            ["sh", "-c", 'exec "$@" 3<&0 4>&1 >/dev/null 2>&1', "sh", program or "google-chrome",
             "--headless", "--no-sandbox", "--disable-background-networking",
             "--remote-debugging-pipe", f"--user-data-dir={profile}"],
            stdin=subprocess.PIPE, stdout=subprocess.PIPE)
        try:
            yield Browser(process, f"http://127.0.0.1:{server.server_port}/")
        finally:
            process.terminate()
            process.wait()


class Browser:
    def __init__(self, process, address):
        self.process, self.address = process, address
        self.calls, self.unread = 0, b""

    def call(self, method, params, **session):
        self.calls += 1
        message = {"id": self.calls, "method": method, "params": params, **session}
        self.process.stdin.write(json.dumps(message).encode() + b"\0")
        self.process.stdin.flush()
        while True:
            while b"\0" not in self.unread:
                more = self.process.stdout.read1()
                assert more, "Chromium has stopped"
                self.unread += more
            text, self.unread = self.unread.split(b"\0", 1)
            reply = json.loads(text)
            if reply.get("id") == self.calls:
                assert "result" in reply, reply
                return reply["result"]


class Tab:
    """A window with storage of its own, opened on a link's code."""

    def __init__(self, browser, code, width, height=800, has_touch=True):
        self.browser, self.has_touch = browser, has_touch
        self.context = browser.call("Target.createBrowserContext", {})
        target = browser.call("Target.createTarget", {"url": "about:blank", **self.context})
        self.session = browser.call("Target.attachToTarget", {"flatten": True, **target})
        self.resize(width, height)
        self.call("Emulation.setTouchEmulationEnabled", enabled=has_touch)
        self.call("Page.navigate", url=f"{browser.address}?toss={code}")
        self.wait_for(".toast")

    def call(self, method, **params):
        return self.browser.call(method, params, **self.session)

    def close(self):
        self.browser.call("Target.disposeBrowserContext", self.context)

    def resize(self, width, height):
        self.width = width
        self.call("Emulation.setDeviceMetricsOverride",
                  width=width, height=height, deviceScaleFactor=1, mobile=self.has_touch)

    def run(self, script):
        reply = self.call("Runtime.evaluate", expression=script, returnByValue=True, awaitPromise=True)
        assert "exceptionDetails" not in reply, reply
        return reply["result"].get("value")

    def texts(self, selector):
        return self.run(f"[...document.querySelectorAll({selector!r})].map(it => it.textContent)")

    def wait_for(self, selector):
        deadline = time.monotonic() + 60
        while not self.texts(selector):
            assert time.monotonic() < deadline, f"{selector} never came"
            time.sleep(0.05)

    def next_frames(self):
        self.run("new Promise(done => requestAnimationFrame(() => requestAnimationFrame(done)))")

    def click(self, name):
        self.run(f"""[...document.querySelectorAll("button")]
            .find(it => (it.ariaLabel ?? it.textContent) == {name!r}).click()""")
        self.next_frames()

    def toss_and_skip(self):
        self.click("Toss the suitcase")
        self.click("Skip to the end")
        self.wait_for(".postmark")

    def box(self, selector):
        return self.run(f"document.querySelector({selector!r}).getBoundingClientRect().toJSON()")

    def swipe_left(self, selector):
        box = self.box(selector)
        x, y = box["x"] + box["width"] / 2, box["y"] + box["height"] / 2
        for step in range(9):
            self.call("Input.dispatchTouchEvent", type="touchMove" if step else "touchStart",
                      touchPoints=[{"x": x - 15 * step, "y": y}])
        self.call("Input.dispatchTouchEvent", type="touchEnd", touchPoints=[])
        self.next_frames()
