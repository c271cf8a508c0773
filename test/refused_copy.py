#!/usr/bin/env python3
"""Checks that when the browser won't copy a link, the page shows the link, and goes on showing it.

A page test can't do this, since its clipboard never refuses.
"""
import time

from chromium import open_site
from visits import FIRST_DESIGN, let_it_grow, press

NOTICE = "document.querySelector('.toast')?.innerText ?? 'no notice'"

with open_site("/") as tab:
    let_it_grow(tab)
    link = f"{tab.wait_for('location.href')}?print={FIRST_DESIGN}"
    tab.call_browser("Browser.setPermission", permission={"name": "clipboard-write"}, setting="denied")
    press(tab, "Copy a link")
    tab.wait_for("document.querySelector('.toast') != null")
    for delay in (0, 15):
        time.sleep(delay)
        said = tab.wait_for(NOTICE).splitlines()[0]
        assert said == f"This browser wouldn't copy the link, which is {link}", said
