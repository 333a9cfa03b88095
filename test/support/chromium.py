# Drives Chromium itself, on the built site, for what a page test can't cause.
import contextlib
import functools
import http.server
import json
import os
import subprocess
import tempfile
import threading
import time

FLAGS = [
    "--headless",
    "--remote-debugging-pipe",
    "--disable-background-networking",
    # These put the canvases in the graphics process, even on a machine that has no GPU.
    "--use-gl=angle",
    "--use-angle=swiftshader",
    "--ignore-gpu-blocklist",
    "--enable-gpu-rasterization",
    "--disable-gpu-process-crash-limit",
] + (["--no-sandbox"] if os.environ.get("STET_NO_BROWSER_SANDBOX") == "1" else [])


class QuietHandler(http.server.SimpleHTTPRequestHandler):
    def log_message(self, *_):
        pass


class Browser:
    def __init__(self, profile):
        program = os.environ.get("CHROME_PATH", "chromium")
        # Chromium reads its commands from descriptor 3, and answers on 4.
        self.process = subprocess.Popen(
            ["sh", "-c", 'exec "$@" 3<&0 4>&1 >&2', "sh", program, f"--user-data-dir={profile}", *FLAGS],
            stdin=subprocess.PIPE, stdout=subprocess.PIPE, stderr=subprocess.DEVNULL, bufsize=0)
        self.last_id, self.unread, self.tab = 0, b"", {}

    def send(self, method, **params):
        self.last_id += 1
        session = {} if method.startswith("Browser.") else self.tab
        self.process.stdin.write(json.dumps({"id": self.last_id, "method": method, "params": params, **session}).encode() + b"\0")

    def call(self, method, **params):
        self.send(method, **params)
        while True:
            while b"\0" not in self.unread:
                more = self.process.stdout.read(1 << 20)
                assert more, "Chromium has stopped"
                self.unread += more
            text, self.unread = self.unread.split(b"\0", 1)
            reply = json.loads(text)
            if reply.get("id") == self.last_id:
                assert "result" in reply, f"{method} failed: {reply}"
                return reply["result"]

    def open_tab(self):
        target = self.call("Target.createTarget", url="about:blank")["targetId"]
        self.tab = self.call("Target.attachToTarget", targetId=target, flatten=True)

    def evaluate(self, expression):
        return self.call("Runtime.evaluate", expression=expression)["result"].get("value")

    def screenshot(self):
        return self.call("Page.captureScreenshot")["data"]

    def close(self):
        self.send("Browser.close")
        self.process.wait()


def until(what, holds, seconds=60):
    deadline = time.monotonic() + seconds
    while not holds():
        assert time.monotonic() < deadline, f"this never happened: {what}"
        time.sleep(0.02)


def press(browser, label, within="body"):
    until(f"{label} is pressed", lambda: browser.evaluate(f"""{{
      const controls = [...document.querySelectorAll('{within} :is(button:enabled, label)')]
      const control = controls.find(it => it.innerText.startsWith('{label}'))
      control?.click()
      control !== undefined
    }}"""))


def see(browser, words):
    until(f"the page says {words}", lambda: words in (browser.evaluate("document.body?.innerText") or ""))


def visit_with_one_walk(browser, address):
    backgrounds = ["plain", "alley", "doorway", "dark_stripe", "pale_stripe"]
    stops = [{"background": backgrounds[at % 5], "seed": at, "level": 30 + 4 * at} for at in range(11)]
    notebook = json.dumps({"walks": [{"target": 50, "stops": stops}]})
    browser.open_tab()
    browser.call("Page.enable")
    browser.call("Page.addScriptToEvaluateOnNewDocument", source=f"localStorage.notebook = '{notebook}'")
    # The window shows every canvas at once, and with reduced motion the rain holds still.
    browser.call("Emulation.setDeviceMetricsOverride", width=700, height=1500, deviceScaleFactor=1, mobile=False)
    browser.call("Emulation.setEmulatedMedia", features=[{"name": "prefers-reduced-motion", "value": "reduce"}])
    browser.call("Page.navigate", url=address)


@contextlib.contextmanager
def open_browser():
    site = functools.partial(QuietHandler, directory=os.environ["SITE"])
    server = http.server.ThreadingHTTPServer(("127.0.0.1", 0), site)
    threading.Thread(target=server.serve_forever, daemon=True).start()
    with tempfile.TemporaryDirectory(ignore_cleanup_errors=True) as profile:
        with contextlib.closing(Browser(profile)) as browser:
            yield browser, f"http://127.0.0.1:{server.server_port}/"


@contextlib.contextmanager
def open_game():
    with open_browser() as (browser, address):
        visit_with_one_walk(browser, address)
        yield browser
