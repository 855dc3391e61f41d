"""Plays the built page in Chromium, for the scripts that do what a page test can't."""
import contextlib
import functools
import http.server
import json
import os
import shutil
import signal
import subprocess
import sys
import tempfile
import threading
import time


class Files(http.server.SimpleHTTPRequestHandler):
    def log_message(self, *_):
        pass


class Tab:
    """One tab, which is driven by the DevTools protocol."""

    def __init__(self, browser, address):
        self.browser, self.address, self.last_id, self.unread = browser, address, 0, b""
        self.session = None
        self.device = "mouse"  # A script sets this to "pen" to press with one.
        target = self.call("Target.createTarget", url="about:blank")["targetId"]
        self.session = self.call("Target.attachToTarget", targetId=target, flatten=True)["sessionId"]
        self.resize(1280, 800)
        self.call("Emulation.setEmulatedMedia", features=[{"name": "prefers-reduced-motion", "value": "reduce"}])

    def call(self, method, **params):
        self.last_id += 1
        message = {"id": self.last_id, "method": method, "params": params}
        if self.session:
            message["sessionId"] = self.session
        self.browser.stdin.write(json.dumps(message).encode() + b"\0")
        while True:
            while b"\0" not in self.unread:
                self.unread += self.browser.stdout.read(65536) or sys.exit("Chromium has ended")
            text, self.unread = self.unread.split(b"\0", 1)
            reply = json.loads(text)
            if reply.get("id") == self.last_id:
                assert "error" not in reply, reply
                return reply["result"]

    def run(self, code):
        reply = self.call("Runtime.evaluate", expression=code, returnByValue=True, awaitPromise=True)
        assert "exceptionDetails" not in reply, reply
        return reply["result"].get("value")

    def wait_until(self, code):
        deadline = time.monotonic() + 30
        while not self.run(f"Boolean({code})"):
            assert time.monotonic() < deadline, f"it never came true that {code}"
            time.sleep(0.05)

    def settle(self):
        self.run("new Promise(done => requestAnimationFrame(() => requestAnimationFrame(done)))")

    def resize(self, width, height):
        self.call("Emulation.setDeviceMetricsOverride", width=width, height=height, deviceScaleFactor=1, mobile=False)
        self.settle()

    def start_afresh(self):
        """Opens frame 1 with nothing saved, and nowhere for Back or Forward to go."""
        self.call("Storage.clearDataForOrigin", origin=self.address, storageTypes="local_storage")
        self.call("Page.navigate", url=self.address)
        self.wait_until("document.querySelector('#stage')")
        self.call("Page.resetNavigationHistory")
        self.settle()

    def mouse(self, kind, name, button="none", held=0):
        """Sends an event to a square such as "C2" of a 5×5 board, or to a row's arrow such as "2"."""
        x = ord(name[0]) - ord("A") + 0.5 if name[0].isalpha() else -0.86
        y = int(name[-1]) - 0.5
        box = self.run("document.querySelector('#stage').getBoundingClientRect().toJSON()")
        scale = box["width"] / 7.44
        self.call(
            "Input.dispatchMouseEvent", type=kind, button=button, buttons=held, clickCount=1,
            pointerType=self.device, x=box["x"] + (x + 1.22) * scale, y=box["y"] + (y + 1.22) * scale,
        )
        self.settle()

    def drag(self, button, *names):
        self.mouse("mouseMoved", names[0])
        self.mouse("mousePressed", names[0], button, BITS[button])
        for name in names[1:]:
            self.mouse("mouseMoved", name, button, BITS[button])
        self.mouse("mouseReleased", names[-1], button)

    def click(self, name, button="left"):
        self.drag(button, name)

    def press(self, label):
        button = f"[...document.querySelectorAll('button')].find(it => it.textContent.trim() == {label!r})"
        self.wait_until(button)
        self.run(f"{button}.click()")
        self.settle()

    def marks(self):
        """Reads the marks off the canvas, as in "A1:P C2:x"."""
        return self.run("""(() => {
          const stage = document.querySelector('#stage'), scale = stage.width / 7.44, found = []
          const isChalk = (x, y) => {
            const [r, g] = stage.getContext('2d').getImageData((x + 1.72) * scale, (y + 1.72) * scale, 1, 1).data
            return r > 235 && g > 190
          }
          for (let y = 0; y < 5; y++) for (let x = 0; x < 5; x++) {
            const mark = isChalk(x, y + 0.22) ? 'P' : isChalk(x + 0.07, y - 0.07) ? 'x' : ''
            if (mark) found.push(`${'ABCDE'[x]}${y + 1}:${mark}`)
          }
          return found.join(' ')
        })()""")

    def balls(self):
        return int(self.run("document.querySelector('.supplies dd').textContent"))


BITS = {"left": 1, "right": 2, "middle": 4, "back": 8, "forward": 16}


def expect(found, expected, case):
    assert found == expected, f"{case}: found {found!r}, but expected {expected!r}"


@contextlib.contextmanager
def open_tab():
    program = os.environ.get("CHROME_PATH") or os.environ.get("CHROME") or shutil.which("chromium")
    assert program, "Chromium has to be on PATH, or named by CHROME_PATH"
    signal.signal(signal.SIGALRM, lambda *_: sys.exit("this has taken five minutes"))
    signal.alarm(300)
    files = functools.partial(Files, directory=os.environ["SITE"])
    server = http.server.ThreadingHTTPServer(("127.0.0.1", 0), files)
    threading.Thread(target=server.serve_forever, daemon=True).start()
    with tempfile.TemporaryDirectory(ignore_cleanup_errors=True) as profile:
        flags = ["--headless", "--remote-debugging-pipe", f"--user-data-dir={profile}"]

        # Stet's own page tests go by the same setting.
        if os.environ.get("STET_NO_BROWSER_SANDBOX") == "1":
            flags.append("--no-sandbox")

        # It takes commands on descriptor 3, and answers on 4.
        browser = subprocess.Popen(
            ["sh", "-c", 'exec "$@" 3<&0 4>&1 >/dev/null 2>&1', "sh", program, *flags],
            stdin=subprocess.PIPE, stdout=subprocess.PIPE, bufsize=0,
        )
        try:
            yield Tab(browser, f"http://127.0.0.1:{server.server_port}")
        finally:
            browser.terminate()
            browser.wait()
