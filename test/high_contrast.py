#!/usr/bin/env python3
"""Checks that colors which mean something are kept when the system forces its own on the page.

A page test can't do this, since it has no way to turn high contrast on.
"""
from chromium import open_site
from visits import press, show_stage


def check_colors(tab, screen):
    """Whatever the page has given a color of its own has to be shown in that color."""
    shown = tab.wait_for("""Array.from(document.querySelectorAll("[style]"))
        .filter(it => it.style.backgroundColor)
        .map(it => `${it.style.backgroundColor} as ${getComputedStyle(it).backgroundColor}`)
        .join(";")""")
    for pair in shown.split(";"):
        wanted, got = pair.split(" as ")
        assert got == wanted, f"{screen} shows {pair}"


with open_site("/") as tab:
    tab.call("Emulation.setEmulatedMedia", features=[{"name": "forced-colors", "value": "active"}])
    press(tab, "Watch it print")
    check_colors(tab, "the printing")
    press(tab, "Ink")
    check_colors(tab, "the Ink step")
    show_stage(tab, 1)
    check_colors(tab, "the Carve step")

    legend = tab.wait_for("""Array.from(
        document.querySelectorAll(".legend .swatch"), it => getComputedStyle(it).backgroundColor
    ).join(" ")""")
    assert legend == "rgb(196, 43, 28) rgb(201, 194, 180) rgb(255, 255, 255)", legend

    press(tab, "Print all five guides")
    tab.wait_for("document.querySelector('.leaf') != null")
    check_colors(tab, "the sheets")
