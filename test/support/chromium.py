# Starts Chromium itself and serves it the built site, for what a page test can't cause.
import contextlib
import functools
import http.server
import json
import os
import subprocess
import tempfile
import threading
import time

FLAGS = [
    "--headless",
    "--remote-debugging-pipe",
    "--disable-background-networking",
    # These put the canvases in the graphics process, even on a machine that has no GPU.
    "--use-gl=angle",
    "--use-angle=swiftshader",
    "--ignore-gpu-blocklist",
    "--enable-gpu-rasterization",
    "--disable-gpu-process-crash-limit",
] + (["--no-sandbox"] if os.environ.get("STET_NO_BROWSER_SANDBOX") == "1" else [])


class QuietHandler(http.server.SimpleHTTPRequestHandler):
    def log_message(self, *_):
        pass


class Browser:
    def __init__(self, profile):
        program = os.environ.get("CHROME_PATH", "chromium")
        # Chromium reads its commands from descriptor 3, and answers on 4.
        self.process = subprocess.Popen(
            ["sh", "-c", 'exec "$@" 3<&0 4>&1 >&2', "sh", program, f"--user-data-dir={profile}", *FLAGS],
            stdin=subprocess.PIPE, stdout=subprocess.PIPE, stderr=subprocess.DEVNULL, bufsize=0)
        self.last_id, self.unread = 0, b""

    # This doesn't wait for the answer. With a `session`, the command is for one tab.
    def send(self, method, session=None, **params):
        self.last_id += 1
        command = {"id": self.last_id, "method": method, "params": params, **(session or {})}
        self.process.stdin.write(json.dumps(command).encode() + b"\0")

    def call(self, method, session=None, **params):
        self.send(method, session, **params)
        while True:
            while b"\0" not in self.unread:
                more = self.process.stdout.read(1 << 20)
                assert more, "Chromium has stopped"
                self.unread += more
            text, self.unread = self.unread.split(b"\0", 1)
            reply = json.loads(text)
            if reply.get("id") == self.last_id:
                assert "result" in reply, f"{method} failed: {reply}"
                return reply["result"]

    def close(self):
        self.send("Browser.close")
        self.process.wait()


def until(what, holds, seconds=60):
    deadline = time.monotonic() + seconds
    while not holds():
        assert time.monotonic() < deadline, f"this never happened: {what}"
        time.sleep(0.02)


@contextlib.contextmanager
def open_browser():
    site = functools.partial(QuietHandler, directory=os.environ["SITE"])
    server = http.server.ThreadingHTTPServer(("127.0.0.1", 0), site)
    threading.Thread(target=server.serve_forever, daemon=True).start()
    with tempfile.TemporaryDirectory(ignore_cleanup_errors=True) as profile:
        with contextlib.closing(Browser(profile)) as browser:
            yield browser, f"http://127.0.0.1:{server.server_port}/"
