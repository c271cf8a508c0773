#!/usr/bin/env python3
"""Kills Chromium three seconds after a change, and checks that the page reopens with that change.

A page test can only act out a crash, so it can't show what the browser really had on disk.
"""
import time

from chromium import open_site
from visits import field, let_it_grow, set_field

BORDER = "Border, in millimeters"

with open_site("/") as tab:
    let_it_grow(tab)
    address = tab.wait_for("location.href")

    # Chromium writes the first change to disk after a few seconds, and then puts off the next.
    set_field(tab, BORDER, 4)
    time.sleep(12)
    set_field(tab, BORDER, 7)
    time.sleep(3)
    tab.kill()

    tab.start()
    tab.visit(address)
    tab.wait_for(f"{field(BORDER)}.value == 7")
