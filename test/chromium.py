"""Lets the scripts here open the built site in Chromium."""
import base64
import contextlib
import functools
import http.server
import json
import os
import shutil
import signal
import subprocess
import sys
import tempfile
import threading
import time


class Tab:
    """A tab in a Chromium of its own, which is driven over the DevTools pipe."""

    def __init__(self, chromium, profile):
        self.chromium, self.profile = chromium, profile
        self.start()

    def start(self):
        flags = ["--headless", "--remote-debugging-pipe", "--disable-background-networking"]
        if os.geteuid() == 0:
            flags.append("--no-sandbox")  # Chromium has no sandbox for root.
        self.process = subprocess.Popen(
            ["sh", "-c", 'exec "$@" 3<&0 4>&1 >/dev/null 2>&1', "sh", self.chromium, *flags,
             f"--user-data-dir={self.profile}"],
            stdin=subprocess.PIPE, stdout=subprocess.PIPE,
        )
        self.session, self.unread = {}, b""

    def call(self, method, **params):
        return self.send({"id": 1, "method": method, "params": params, **self.session})

    def call_browser(self, method, **params):
        return self.send({"id": 1, "method": method, "params": params})

    def send(self, request):
        self.process.stdin.write(json.dumps(request).encode() + b"\0")
        self.process.stdin.flush()
        while True:
            while b"\0" not in self.unread:
                self.unread += self.process.stdout.read1(1 << 20) or sys.exit("Chromium has quit")
            message, self.unread = self.unread.split(b"\0", 1)
            reply = json.loads(message)
            if "id" in reply:
                return reply.get("result", reply)

    def visit(self, address):
        target = self.call("Target.createTarget", url="about:blank")
        self.session = self.call("Target.attachToTarget", flatten=True, **target)
        self.call("Page.navigate", url=address)

    def wait_for(self, script):
        """Runs a script until it gives a value that's true, and returns that."""
        for _ in range(600):
            reply = self.call("Runtime.evaluate", expression=script, awaitPromise=True)
            if value := reply.get("result", {}).get("value"):
                return value
            time.sleep(0.1)
        sys.exit(f"{script} only gave {reply}")

    def click(self, element):
        """Clicks the element that this JavaScript finds, once it's there."""
        # The second frame comes after the canvases have been painted.
        self.wait_for(f"""new Promise(done => {{
            {element}.click()
            requestAnimationFrame(() => requestAnimationFrame(done))
        }})""")

    def canvas_rgb(self, selector):
        return base64.b64decode(self.wait_for(f"""{{
            const canvas = document.querySelector("{selector}")
            const rgba = canvas.getContext("2d").getImageData(0, 0, canvas.width, canvas.height).data
            btoa(Array.from(rgba, (byte, at) => at % 4 < 3 ? String.fromCharCode(byte) : "").join(""))
        }}"""))

    def print_to_pdf(self, width, height):
        paper = {"paperWidth": width, "paperHeight": height, "preferCSSPageSize": True}
        return base64.b64decode(self.call("Page.printToPDF", **paper)["data"])

    def kill(self):
        """Ends all of this Chromium's processes, with no chance to write anything."""
        for process in self.call_browser("SystemInfo.getProcessInfo")["processInfo"]:
            with contextlib.suppress(ProcessLookupError):
                os.kill(process["id"], signal.SIGKILL)
        self.process.wait()

    def close(self):
        self.process.terminate()
        self.process.wait()


@contextlib.contextmanager
def open_site(address):
    names = [os.environ.get("CHROME_PATH"), os.environ.get("CHROME"), "chromium", "google-chrome"]
    chromium = next((name for name in names if name and shutil.which(name)), None)
    assert chromium, "this needs Chromium, on PATH or at CHROME_PATH"
    signal.signal(signal.SIGALRM, lambda *_: sys.exit("this has taken too long"))
    signal.alarm(240)

    files = functools.partial(http.server.SimpleHTTPRequestHandler, directory=os.environ["SITE"])
    server = http.server.ThreadingHTTPServer(("127.0.0.1", 0), files)
    threading.Thread(target=server.serve_forever, daemon=True).start()
    with tempfile.TemporaryDirectory(ignore_cleanup_errors=True) as profile:
        tab = Tab(chromium, profile)
        try:
            tab.visit(f"http://127.0.0.1:{server.server_port}{address}")
            yield tab
        finally:
            tab.close()
