#!/usr/bin/env python3
"""Restarts Chromium's graphics, which wipes every canvas, and checks that the pictures come back.

A page test can't do this, since it has no way to stop the graphics process.
"""
import json
import time

from chromium import open_site
from joining import DESIGN
from visits import press, press_print, printed, show_stage

# This has every canvas that's on the page, whichever view drew it. A blank one has no hash.
PICTURES = """Promise.all(Array.from(document.querySelectorAll("canvas"), async canvas => {
    const rgba = canvas.getContext("2d").getImageData(0, 0, canvas.width, canvas.height).data
    const hash = new Uint8Array(await crypto.subtle.digest("SHA-256", rgba)).join()
    return [canvas.ariaLabel, rgba[3] == 255 ? hash : null]
})).then(JSON.stringify)"""


def restart_graphics(tab):
    """Returns as soon as the page has been told that its canvases are lost."""
    tab.wait_for("""{
        window.is_lost = false
        document.addEventListener("contextlost", () => is_lost = true, true)
        true
    }""")
    tab.call_browser("Browser.crashGpuProcess")
    tab.wait_for("is_lost")


def check_pictures(tab, screen, count):
    print(f"Checking {screen}", flush=True)
    tab.wait_for(f"document.querySelectorAll('canvas[width]').length == {count}")
    before = json.loads(tab.wait_for(PICTURES))
    assert all(pixels for _, pixels in before), f"{screen} has a blank picture already"
    restart_graphics(tab)
    time.sleep(3)
    after = json.loads(tab.wait_for(PICTURES))
    assert after == before, f"these differ: {[it[0] for it in before if it not in after]}"


def printed_by_button(tab):
    press_print(tab)
    return printed(tab, "A4")


# Chromium quits if its graphics stop too often, so each of these has a browser of its own.
with open_site("/") as tab:
    check_pictures(tab, "Compose", 6)
    show_stage(tab, 1)
    sheets = printed(tab, "A4")
    check_pictures(tab, "Carve, and the sheets that were printed", 7 + 11)
    assert printed(tab, "A4") == sheets and len(sheets) == 6, "the browser's Print differs"
    press(tab, "Print all five guides")
    assert printed_by_button(tab) == sheets, "the button's sheets differ"
    press(tab, "Close")
    press(tab, "Kept prints")
    check_pictures(tab, "Kept prints", 7 + 11 + 1)

with open_site(f"/?print=297x210_{DESIGN}") as tab:
    show_stage(tab, 1)
    press(tab, "Print all five guides")
    sheets = printed_by_button(tab)
    check_pictures(tab, "an A4 block's sheets, in their dialog", 7 + 21 + 21)
    assert printed_by_button(tab) == sheets and len(sheets) == 16, "the button's sheets differ"
    press(tab, "Close")

    # The browser takes a while to give a canvas back, and she may print before it has.
    restart_graphics(tab)
    assert printed(tab, "A4") == sheets, "the sheets differ just after a restart"

    # A hidden tab isn't told of the restart.
    tab.call_browser("Target.createTarget", url="about:blank")
    tab.wait_for("document.hidden")
    tab.call_browser("Browser.crashGpuProcess")
    tab.wait_for("document.querySelector('canvas').getContext('2d').isContextLost()")
    assert printed(tab, "A4") == sheets, "the sheets differ in a hidden tab"
