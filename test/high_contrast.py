#!/usr/bin/env python3
"""Checks that colors which mean something are kept when the system forces its own on the page.

A page test can't do this, since it has no way to turn high contrast on.
"""
from chromium import open_site

with open_site("/") as tab:
    tab.call("Emulation.setEmulatedMedia", features=[{"name": "forced-colors", "value": "active"}])
    tab.click(".strip button")
    legend = tab.wait_for("""Array.from(
        document.querySelectorAll(".legend .swatch"), it => getComputedStyle(it).backgroundColor
    ).join(" ")""")
    assert legend == "rgb(196, 43, 28) rgb(201, 194, 180) rgb(255, 255, 255)", legend
