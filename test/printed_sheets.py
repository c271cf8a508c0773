#!/usr/bin/env python3
"""Opens an old link on the built site, prints each screen to a PDF, and reads every pixel back.

A page test can't do this, since it reads a canvas one point at a time and never sees the paper.
"""
import hashlib

from chromium import open_site
from visits import press, printed_on_each_paper, set_field, show_stage

# This is `wind` in site/src/old_links.tests, with its fingerprint and its paper and inks.
LINK = (
    "5150-777777-31416-28_78-57-30-64-75-43-22-88-49-33-61-50-79-38-71_wind_medium"
    "_eee3a0-b5c47c-5d9b7c-286260-122c2e_buff"
)
FINGERPRINT = "f156210fb5fb7634"
TONES = [bytes.fromhex(code) for code in "f2e3c0 eee3a0 b5c47c 5d9b7c 286260 122c2e".split()]

# This is as long as a link can be, and its inks have the longest names.
WORDIEST_LINK = (
    "999999-999999-999999-999999_" + "-".join(["100"] * 15) + "_still_medium"
    "_f4d588-f4d08d-f4d080-224a88-204080_cream"
)

WIDTH, HEIGHT = 1200, 900
SYMBOLS = {"c9c2b4": "#", "c42b1c": "x", "e8664f": "x", "ffffff": "."}


def printed_pictures(tab):
    """Gives each page's pictures, as their RGB bytes and the four numbers that scale or turn them."""
    return {
        paper: [[picture[:2] for picture in sheet.pictures] for sheet in sheets]
        for paper, sheets in printed_on_each_paper(tab).items()
    }


def symbols(rgb):
    return "".join(SYMBOLS.get(rgb[at:at + 3].hex(), "?") for at in range(0, len(rgb), 3))


def check_sizes(pages):
    assert [len(pictures) for pictures in pages] == [1, 2, 2, 2, 2, 2], "it isn't six whole sheets"
    for (_, matrix), *_ in pages:
        # A negative number here would be a picture that has been flipped.
        is_true_size = all(abs(got - mm) < 0.2 for got, mm in zip(matrix, (200, 0, 0, 150)))
        assert is_true_size, f"a picture is printed as {matrix} mm"


def check_pixels(on_screen, pages):
    on_paper = [pictures[0][0] for pictures in pages[1:]]
    guides = [symbols(rgb) for rgb in on_paper]
    fingerprint = hashlib.sha256("".join(guides).encode()).hexdigest()[:16]
    assert fingerprint == FINGERPRINT, "the printed guides aren't those that this link always gave"
    assert on_screen == on_paper, "the guides on the screen aren't those on the sheets"

    # Follow the sheets as she would: ink what's raised, and turn the block over onto the paper.
    paper = [[TONES[0]] * WIDTH for _ in range(HEIGHT)]
    for stage, guide in enumerate(guides, 1):
        for at, symbol in enumerate(guide):
            if symbol == "#":
                paper[at // WIDTH][WIDTH - 1 - at % WIDTH] = TONES[stage]
        half_size = b"".join(b"".join(row[::2]) for row in paper[::2])
        assert pages[stage][1][0] == half_size, f"sheet {stage} has the wrong paper afterward"
    assert pages[0][0][0] == b"".join(map(b"".join, paper)), "the guides don't print the cover"


def main():
    with open_site(f"/?print={LINK}") as tab:
        on_screen = []
        for stage in range(1, 6):
            show_stage(tab, stage)
            on_screen.append(tab.canvas_rgb(f".easel canvas[aria-label$='stage {stage}']"))
        press(tab, "Print all five guides")
        tab.wait_for("""document.querySelector("[data-stage='5'] > canvas[width]") != null""")
        sheets = printed_pictures(tab)
        for screen, button in [
            ("the Carve step", "Close"),
            ("the Ink step", "Ink"),
            ("the Compose step", "Compose"),
            ("the kept prints", "Kept prints"),
            ("the question about removing one", "Remove print 1"),
        ]:
            press(tab, button)
            assert printed_pictures(tab) == sheets, f"{screen} doesn't print as the six sheets"

        # A dial has moved, and hasn't been let go.
        set_field(tab, "Mist", 0, events=["input"])
        assert printed_pictures(tab) == {"A4": [[]], "Letter": [[]]}, "a draft prints more than a line"
    for name, pages in sheets.items():
        print(f"Checking the sheets on {name}", flush=True)
        check_sizes(pages)
        check_pixels(on_screen, pages)

    with open_site(f"/?print={WORDIEST_LINK}") as tab:
        show_stage(tab, 1)
        for name, pages in printed_pictures(tab).items():
            print(f"Checking the longest names on {name}", flush=True)
            check_sizes(pages)


main()
