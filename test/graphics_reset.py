#!/usr/bin/env python3
# A browser wipes every canvas when its graphics process restarts, as it may after a driver's crash.
# A page test can't cause that, so this drives Chromium itself, on the built site.
import functools
import http.server
import json
import os
import subprocess
import tempfile
import threading
import time

FLAGS = [
    "--headless",
    "--remote-debugging-pipe",
    "--disable-background-networking",
    # These put the canvases in the graphics process, even on a machine that has no GPU.
    "--use-gl=angle",
    "--use-angle=swiftshader",
    "--ignore-gpu-blocklist",
    "--enable-gpu-rasterization",
    "--disable-gpu-process-crash-limit",
] + (["--no-sandbox"] if os.environ.get("STET_NO_BROWSER_SANDBOX") == "1" else [])


class Browser:
    def __init__(self, profile):
        program = os.environ.get("CHROME_PATH", "chromium")
        # Chromium reads its commands from descriptor 3, and answers on 4.
        self.process = subprocess.Popen(
            ["sh", "-c", 'exec "$@" 3<&0 4>&1 >&2', "sh", program, f"--user-data-dir={profile}", *FLAGS],
            stdin=subprocess.PIPE, stdout=subprocess.PIPE, stderr=subprocess.DEVNULL, bufsize=0)
        self.last_id, self.unread, self.tab = 0, b"", {}

    def send(self, method, **params):
        self.last_id += 1
        session = {} if method.startswith("Browser.") else self.tab
        self.process.stdin.write(json.dumps({"id": self.last_id, "method": method, "params": params, **session}).encode() + b"\0")

    def call(self, method, **params):
        self.send(method, **params)
        while True:
            while b"\0" not in self.unread:
                more = self.process.stdout.read(1 << 20)
                assert more, "Chromium has stopped"
                self.unread += more
            text, self.unread = self.unread.split(b"\0", 1)
            reply = json.loads(text)
            if reply.get("id") == self.last_id:
                assert "result" in reply, f"{method} failed: {reply}"
                return reply["result"]

    def open_tab(self):
        target = self.call("Target.createTarget", url="about:blank")["targetId"]
        self.tab = self.call("Target.attachToTarget", targetId=target, flatten=True)

    def evaluate(self, expression):
        return self.call("Runtime.evaluate", expression=expression)["result"].get("value")

    def screenshot(self):
        return self.call("Page.captureScreenshot")["data"]

    def close(self):
        self.send("Browser.close")
        self.process.wait()


def until(what, holds):
    deadline = time.monotonic() + 60
    while not holds():
        assert time.monotonic() < deadline, f"this never happened: {what}"
        time.sleep(0.2)


def press(browser, label):
    until(f"{label} is pressed", lambda: browser.evaluate(f"""{{
      const controls = [...document.querySelectorAll('button:enabled, label')]
      const control = controls.find(it => it.innerText.startsWith('{label}'))
      control?.click()
      control !== undefined
    }}"""))


def still_picture(browser):
    until("she has arrived", lambda: browser.evaluate("!document.querySelector('.primary:disabled')"))
    pictures = [None]

    def is_still():
        time.sleep(1)
        pictures.append(browser.screenshot())
        return pictures[-1] == pictures[-2]

    until("the page holds still", is_still)
    return pictures[-1]


def expect_same_after_reset(browser, screen):
    before = still_picture(browser)
    assert browser.evaluate("""
      window.unrestored = new Set(document.querySelectorAll('canvas'))
      for (const canvas of unrestored) canvas.addEventListener('contextrestored', () => unrestored.delete(canvas))
      unrestored.size > 0""")
    browser.send("Browser.crashGpuProcess")
    until("every canvas is wiped and handed back", lambda: browser.evaluate("unrestored.size === 0"))
    until(f"{screen} looks as it did before the reset", lambda: browser.screenshot() == before)


def open_game(browser, address):
    backgrounds = ["plain", "alley", "doorway", "dark_stripe", "pale_stripe"]
    stops = [{"background": backgrounds[at % 5], "seed": at, "level": 30 + 4 * at} for at in range(11)]
    notebook = json.dumps({"walks": [{"target": 50, "stops": stops}]})
    browser.open_tab()
    browser.call("Page.enable")
    browser.call("Page.addScriptToEvaluateOnNewDocument", source=f"localStorage.notebook = '{notebook}'")
    # The window shows every canvas at once, and with reduced motion the rain holds still.
    browser.call("Emulation.setDeviceMetricsOverride", width=700, height=1500, deviceScaleFactor=1, mobile=False)
    browser.call("Emulation.setEmulatedMedia", features=[{"name": "prefers-reduced-motion", "value": "reduce"}])
    browser.call("Page.navigate", url=address)


# Every canvas on these screens has to come back pixel for pixel, however often it's wiped.
def check(browser):
    for control, screen in [
        ("Your last walk", "the lineup at the door"),
        ("Put the scenery back", "the lineup in its scenery"),
        ("Walk again", "the borrowed coal"),
        ("I’ll remember it", "the first stop"),
    ]:
        press(browser, control)
        expect_same_after_reset(browser, screen)


site = functools.partial(http.server.SimpleHTTPRequestHandler, directory=os.environ["SITE"])
server = http.server.ThreadingHTTPServer(("127.0.0.1", 0), site)
threading.Thread(target=server.serve_forever, daemon=True).start()
with tempfile.TemporaryDirectory(ignore_cleanup_errors=True) as profile:
    chromium = Browser(profile)
    try:
        open_game(chromium, f"http://127.0.0.1:{server.server_port}/")
        check(chromium)
    finally:
        chromium.close()
