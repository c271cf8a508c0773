#!/usr/bin/env python3
"""Checks that when the browser won't copy a link, the page shows the link, and goes on showing it.

A page test can't do this, since its clipboard never refuses.
"""
import time

from chromium import open_site

FIRST = (
    "3-1-1-2_66-80-40-45-50-60-70-55-65-50-70-30-60-0-55_rings_fine"
    "_f4d58d-eba05f-c4574a-6b3a5b-1f2440_cream"
)
NOTICE = "document.querySelector('.toast')?.innerText ?? 'no notice'"

with open_site("/") as tab:
    tab.wait_for("document.querySelector('.strip') != null")
    address = tab.wait_for("location.href")
    tab.call_browser("Browser.setPermission", permission={"name": "clipboard-write"}, setting="denied")
    tab.click("[aria-label='Copy a link']")
    tab.wait_for("document.querySelector('.toast') != null")
    for delay in (0, 15):
        time.sleep(delay)
        said = tab.wait_for(NOTICE).splitlines()[0]
        assert said == f"This browser wouldn't copy the link, which is {address}?print={FIRST}", said
