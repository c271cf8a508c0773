#!/usr/bin/env python3
"""Opens an old link on the built site, prints its sheets to a PDF, and reads every pixel back.

A page test can't do this, since it reads a canvas one point at a time and never sees the paper.
"""
import base64
import functools
import hashlib
import http.server
import json
import os
import re
import shutil
import signal
import subprocess
import sys
import tempfile
import threading
import time
import zlib

# This is `wind` in site/src/old_links.tests, with its fingerprint and its paper and inks.
LINK = (
    "5150-777777-31416-28_78-57-30-64-75-43-22-88-49-33-61-50-79-38-71_wind_medium"
    "_eee3a0-b5c47c-5d9b7c-286260-122c2e_buff"
)
FINGERPRINT = "f156210fb5fb7634"
TONES = [bytes.fromhex(code) for code in "f2e3c0 eee3a0 b5c47c 5d9b7c 286260 122c2e".split()]

WIDTH, HEIGHT = 1200, 900
SYMBOLS = {"c9c2b4": "#", "c42b1c": "x", "e8664f": "x", "ffffff": "."}
PAPER_INCHES = {"A4": (8.27, 11.69), "Letter": (8.5, 11)}
MM_PER_POINT = 25.4 / 72


class Tab:
    """A tab in a Chromium of its own, which is driven over the DevTools pipe."""

    def __init__(self, chromium, profile):
        flags = ["--headless", "--remote-debugging-pipe", "--disable-background-networking"]
        if os.geteuid() == 0:
            flags.append("--no-sandbox")  # Chromium has no sandbox for root.
        self.process = subprocess.Popen(
            ["sh", "-c", 'exec "$@" 3<&0 4>&1 >/dev/null 2>&1', "sh", chromium, *flags,
             f"--user-data-dir={profile}"],
            stdin=subprocess.PIPE, stdout=subprocess.PIPE,
        )
        self.session, self.unread = {}, b""

    def call(self, method, **params):
        request = {"id": 1, "method": method, "params": params, **self.session}
        self.process.stdin.write(json.dumps(request).encode() + b"\0")
        self.process.stdin.flush()
        while True:
            while b"\0" not in self.unread:
                self.unread += self.process.stdout.read1(1 << 20) or sys.exit("Chromium has quit")
            message, self.unread = self.unread.split(b"\0", 1)
            reply = json.loads(message)
            if "id" in reply:
                return reply.get("result", reply)

    def visit(self, address):
        target = self.call("Target.createTarget", url="about:blank")
        self.session = self.call("Target.attachToTarget", flatten=True, **target)
        self.call("Page.navigate", url=address)

    def wait_for(self, script):
        """Runs a script until it gives a value that's true, and returns that."""
        for _ in range(600):
            reply = self.call("Runtime.evaluate", expression=script, awaitPromise=True)
            if value := reply.get("result", {}).get("value"):
                return value
            time.sleep(0.1)
        sys.exit(f"{script} only gave {reply}")

    def click(self, selector):
        # The second frame comes after the canvases have been painted.
        self.wait_for(f"""new Promise(done => {{
            document.querySelector("{selector}").click()
            requestAnimationFrame(() => requestAnimationFrame(done))
        }})""")

    def canvas_rgb(self, selector):
        return base64.b64decode(self.wait_for(f"""{{
            const canvas = document.querySelector("{selector}")
            const rgba = canvas.getContext("2d").getImageData(0, 0, canvas.width, canvas.height).data
            btoa(Array.from(rgba, (byte, at) => at % 4 < 3 ? String.fromCharCode(byte) : "").join(""))
        }}"""))

    def print_to_pdf(self, width, height):
        self.wait_for("document.getAnimations().every(it => it.playState != 'running')")
        paper = {"paperWidth": width, "paperHeight": height, "preferCSSPageSize": True}
        return base64.b64decode(self.call("Page.printToPDF", **paper)["data"])

    def close(self):
        self.process.terminate()
        self.process.wait()


def pictures_by_page(pdf):
    """Gives each page's pictures, as their RGB bytes and the four numbers that scale or turn them."""
    objects = dict(re.findall(rb"(\d+) 0 obj\n(.*?)\nendobj\n", pdf, re.S))

    def stream(number):
        return zlib.decompressobj().decompress(objects[number].split(b"stream\n", 1)[1])

    pages = []
    for page in (body for body in objects.values() if re.match(rb"<</Type /Page\b", body)):
        pictures, matrices = [], [(MM_PER_POINT, 0, 0, MM_PER_POINT)]
        for line in stream(re.search(rb"/Contents (\d+)", page)[1]).splitlines():
            match line.split():
                case [b"q"]:
                    matrices.append(matrices[-1])
                case [b"Q"]:
                    matrices.pop()
                case [*numbers, b"cm"]:
                    (a, b, c, d), (e, f, g, h) = map(float, numbers[:4]), matrices[-1]
                    matrices[-1] = (a * e + b * g, a * f + b * h, c * e + d * g, c * f + d * h)
                case [name, b"Do"]:
                    number = re.search(name + rb" (\d+) 0 R", page)[1]
                    if b"/Subtype /Image" in objects[number]:
                        pictures.append((stream(number), matrices[-1]))
        pages.append(pictures)
    return pages


def symbols(rgb):
    return "".join(SYMBOLS.get(rgb[at:at + 3].hex(), "?") for at in range(0, len(rgb), 3))


def check(on_screen, pdf):
    pages = pictures_by_page(pdf)

    # The first page also has the studio's pictures, which are hidden behind the cover.
    pages[0] = pages[0][-1:]
    assert [len(pictures) for pictures in pages] == [1, 2, 2, 2, 2, 2], "it isn't six whole sheets"
    for (_, matrix), *_ in pages:
        # A negative number here would be a picture that has been flipped.
        is_true_size = all(abs(got - mm) < 0.2 for got, mm in zip(matrix, (200, 0, 0, 150)))
        assert is_true_size, f"a picture is printed as {matrix} mm"

    printed = [pictures[0][0] for pictures in pages[1:]]
    guides = [symbols(rgb) for rgb in printed]
    fingerprint = hashlib.sha256("".join(guides).encode()).hexdigest()[:16]
    assert fingerprint == FINGERPRINT, "the printed guides aren't those that this link always gave"
    assert on_screen == printed, "the guides on the screen aren't those on the sheets"

    # Follow the sheets as she would: ink what's raised, and turn the block over onto the paper.
    paper = [[TONES[0]] * WIDTH for _ in range(HEIGHT)]
    for stage, guide in enumerate(guides, 1):
        for at, symbol in enumerate(guide):
            if symbol == "#":
                paper[at // WIDTH][WIDTH - 1 - at % WIDTH] = TONES[stage]
        half_size = b"".join(b"".join(row[::2]) for row in paper[::2])
        assert pages[stage][1][0] == half_size, f"sheet {stage} has the wrong paper afterward"
    assert pages[0][0][0] == b"".join(map(b"".join, paper)), "the guides don't print the cover"


def main():
    names = [os.environ.get("CHROME_PATH"), os.environ.get("CHROME"), "chromium", "google-chrome"]
    chromium = next((name for name in names if name and shutil.which(name)), None)
    assert chromium, "this needs Chromium, on PATH or at CHROME_PATH"
    signal.signal(signal.SIGALRM, lambda *_: sys.exit("this has taken too long"))
    signal.alarm(240)

    files = functools.partial(http.server.SimpleHTTPRequestHandler, directory=os.environ["SITE"])
    server = http.server.ThreadingHTTPServer(("127.0.0.1", 0), files)
    threading.Thread(target=server.serve_forever, daemon=True).start()
    with tempfile.TemporaryDirectory(ignore_cleanup_errors=True) as profile:
        tab = Tab(chromium, profile)
        try:
            tab.visit(f"http://127.0.0.1:{server.server_port}/?print={LINK}")
            on_screen = []
            for stage in range(1, 6):
                tab.click(f".strip button:nth-child({stage})")
                on_screen.append(tab.canvas_rgb(f".easel canvas[aria-label$='stage {stage}']"))
            tab.click(".takeaways .primary")
            tab.wait_for("""document.querySelector("[data-stage='5'] > canvas[width]") != null""")
            pdfs = {name: tab.print_to_pdf(*inches) for name, inches in PAPER_INCHES.items()}
        finally:
            tab.close()
    for name, pdf in pdfs.items():
        print(f"Checking the sheets on {name}", flush=True)
        check(on_screen, pdf)


main()
