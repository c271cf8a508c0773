#!/usr/bin/env python3
"""Restarts Chromium's graphics, which wipes every canvas, and checks that the pictures come back.

A page test can't do this, since it has no way to stop the graphics process.
"""
import time

from chromium import open_site
from pdfs import PAPER_INCHES, sheets_in


def restart_graphics(tab):
    tab.call_browser("Browser.crashGpuProcess")
    time.sleep(3)


def printed(tab):
    return sheets_in(tab.print_to_pdf(*PAPER_INCHES["A4"]))


with open_site("/") as tab:
    tab.click(".strip button")
    guide, sheets = tab.canvas_rgb(".easel canvas"), printed(tab)
    restart_graphics(tab)
    assert tab.canvas_rgb(".easel canvas") == guide, "the guide hasn't come back"
    assert printed(tab) == sheets, "the sheets aren't as they were"
