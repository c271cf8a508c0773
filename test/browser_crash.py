#!/usr/bin/env python3
"""Kills Chromium three seconds after a change, and checks that the page reopens with that change.

A page test can only act out a crash, so it can't show what the browser really had on disk.
"""
import time

from chromium import open_site

FIELD = """document.querySelector("[aria-label^=Border]")"""


def set_border(tab, width):
    tab.wait_for(f"""{{
        {FIELD}.value = {width}
        {FIELD}.dispatchEvent(new Event("input", {{ bubbles: true }}))
        {FIELD}.dispatchEvent(new Event("change", {{ bubbles: true }}))
    }}""")


with open_site("/") as tab:
    tab.wait_for("document.querySelector('.strip') != null")
    address = tab.wait_for("location.href")

    # Chromium writes the first change to disk after a few seconds, and then puts off the next.
    set_border(tab, 4)
    time.sleep(12)
    set_border(tab, 7)
    time.sleep(3)
    tab.kill()

    tab.start()
    tab.visit(address)
    tab.wait_for(f"{FIELD}.value == 7")
