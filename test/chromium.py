"""Drives the built site in Chromium, for what a page test can't set up."""
import contextlib
import fcntl
import functools
import http.server
import json
import os
import shutil
import subprocess
import tempfile
import threading
import time

# All six signs. They'd win every chapter if the snake ended at 300,800.
SHORT_SNAKE = (
    "ox.500.860.170.140.830.140_house.200.500.500.150.800.600.800.850.200.850"
    "_water.900.560.100.560_snake.300.200.130.270.870.730.500.520.600.400.300.600"
    "_eye.500.290.900.500.500.900.100.500_hand.790.300.700.600.420.880.170.520"
)


class QuietHandler(http.server.SimpleHTTPRequestHandler):
    def log_message(self, *_):
        pass


@contextlib.contextmanager
def open_browser():
    """Serves the site on the loopback address, and stops both it and Chromium afterward."""
    handler = functools.partial(QuietHandler, directory=os.environ["SITE"])
    server = http.server.ThreadingHTTPServer(("127.0.0.1", 0), handler)
    threading.Thread(target=server.serve_forever, daemon=True).start()
    with tempfile.TemporaryDirectory(ignore_cleanup_errors=True) as profile:
        browser = Browser(f"http://127.0.0.1:{server.server_port}/", profile)
        try:
            yield browser
        finally:
            browser.process.terminate()
            browser.process.wait()
            server.shutdown()


class Browser:
    def __init__(self, address, profile):
        program = os.environ.get("CHROME_PATH") or shutil.which("chromium")
        if not program:
            raise SystemExit("This needs Chromium, on PATH or in CHROME_PATH.")
        (its_input, commands), (replies, its_output) = os.pipe(), os.pipe()

        # Chromium reads its commands from descriptor 3, and replies on 4.
        def connect():
            ends = [fcntl.fcntl(end, fcntl.F_DUPFD, 5) for end in (its_input, its_output)]
            os.dup2(ends[0], 3)
            os.dup2(ends[1], 4)

        self.process = subprocess.Popen(
            [program, "--headless", "--no-sandbox", "--remote-debugging-pipe",
             "--disable-background-networking", f"--user-data-dir={profile}"],
            preexec_fn=connect, close_fds=False, stderr=subprocess.DEVNULL,
        )
        os.close(its_input)
        os.close(its_output)
        self.address, self.commands, self.replies = address, commands, replies
        self.calls, self.unread = 0, b""

    def call(self, method, session=None, **params):
        self.calls += 1
        message = {"id": self.calls, "method": method, "params": params}
        if session:
            message["sessionId"] = session
        os.write(self.commands, json.dumps(message).encode() + b"\0")
        while True:
            while b"\0" not in self.unread:
                more = os.read(self.replies, 1 << 20)
                assert more, "Chromium has stopped"
                self.unread += more
            text, self.unread = self.unread.split(b"\0", 1)
            reply = json.loads(text)
            if reply.get("id") == self.calls:
                assert "error" not in reply, reply
                return reply["result"]


class Window:
    """A window of 1280 by 800. `media` has the values of any media features that it emulates."""

    def __init__(self, browser, media={}):
        self.browser = browser
        self.target = browser.call("Target.createTarget", url="about:blank", newWindow=True)
        self.session = browser.call("Target.attachToTarget", flatten=True, **self.target)["sessionId"]
        self.resize(1280, 800)
        features = {"prefers-reduced-motion": "reduce", **media}
        self.call("Emulation.setEmulatedMedia",
                  features=[{"name": name, "value": value} for name, value in features.items()])
        self.visit()

    def call(self, method, **params):
        return self.browser.call(method, self.session, **params)

    def resize(self, width, height):
        self.call("Emulation.setDeviceMetricsOverride",
                  width=width, height=height, deviceScaleFactor=1, mobile=False)

    def close(self):
        self.browser.call("Target.closeTarget", **self.target)

    def evaluate(self, script):
        reply = self.call("Runtime.evaluate", expression=script, returnByValue=True, awaitPromise=True)
        assert "exceptionDetails" not in reply, reply
        return reply["result"].get("value")

    def visit(self, query=""):
        self.evaluate("window.is_left = true")
        self.call("Page.navigate", url=self.browser.address + query)
        expect_soon(lambda: self.evaluate("!window.is_left && !!document.querySelector('#sheet')"), True)

    def start_afresh(self, signs):
        self.evaluate(f"localStorage.clear(); localStorage.alphabet = JSON.stringify('{signs}')")
        self.visit()

    def texts(self, selector):
        return self.evaluate(f"[...document.querySelectorAll('{selector}')].map(it => it.textContent)")

    def click(self, selector, text):
        expect_soon(lambda: text in self.texts(selector), True)
        self.evaluate(f"document.querySelectorAll('{selector}')[{self.texts(selector).index(text)}].click()")

    def send(self, place):
        self.click(".stop b", place)
        self.click("button", "Send it to the reader")
        expect_soon(lambda: len(self.texts(".score")), 1)

    def drag(self, start, end):
        """Both places are in the sheet's units."""
        sheet = self.evaluate("""
            document.querySelector('#sheet').scrollIntoView();
            document.querySelector('#sheet').getBoundingClientRect().toJSON()
        """)
        scale = sheet["width"] / 1000
        for kind, (x, y) in [("mousePressed", start), ("mouseMoved", end), ("mouseReleased", end)]:
            self.call("Input.dispatchMouseEvent", type=kind, button="left", clickCount=1,
                      x=sheet["x"] + x * scale, y=sheet["y"] + y * scale)


def expect_soon(ask, answer):
    deadline = time.monotonic() + 20
    while (found := ask()) != answer:
        assert time.monotonic() < deadline, f"expected {answer}, and found {found}"
        time.sleep(0.05)
