"""Prints a block's sheets, joins each guide's parts at their marks, and compares the saved guide."""
import hashlib
import json
import re

from chromium import open_site
from visits import button, let_it_grow, press, press_print, printed_on_each_paper, show_stage

# Its inks have the longest names, and its link is nearly as long as one can be.
DESIGN = (
    "482113-902100-777777-650001_31-72-60-83-100-77-94-41-58-86-97-45-69-52-36_still_medium"
    "_f4d588-f4d08d-f4d080-224a88-204080_cream"
)

# A hundredth of a millimeter is a sixteenth of a pixel.
TOLERANCE = 0.01

SAVE_GUIDE = """new Promise(done => {
    HTMLAnchorElement.prototype.click = () => {}
    URL.createObjectURL = file => (done(file), "blob:")
    %s.click()
}).then(createImageBitmap).then(png => {
    const pen = new OffscreenCanvas(png.width, png.height).getContext("2d")
    pen.drawImage(png, 0, 0)
    const rgba = pen.getImageData(0, 0, png.width, png.height).data
    const rgb = new Uint8Array(rgba.length / 4 * 3)
    for (let at = 0; at < rgb.length; at++) rgb[at] = rgba[at + Math.floor(at / 3)]
    return crypto.subtle.digest("SHA-256", rgb)
}).then(hash => JSON.stringify(Array.from(new Uint8Array(hash))))""" % button("Save this guide")


def pixels(millimeters):
    count = round(6 * millimeters)
    assert abs(millimeters - count / 6) < TOLERANCE, f"{millimeters} mm isn't on a whole pixel"
    return count


class Part:
    """The guide on a sheet, and its marks. Lengths are in pixels, from the guide's corner."""

    def __init__(self, sheet):
        self.rgb, (width, *turn, height), left, top = sheet.pictures[0]
        self.width, self.height = pixels(width), pixels(height)
        assert turn == [0, 0] and width > 0 and height > 0, "a guide is turned or flipped"
        assert len(self.rgb) == 3 * self.width * self.height, "a guide isn't at its real size"
        assert 9.5 < left < sheet.width - width - 9.5 and 9.5 < top < sheet.height - height - 9.5

        marks = sorted((pixels(x - left), pixels(y - top)) for x, y in sheet.marks)
        self.above_and_below = [(x, y) for x, y in marks if not -11 < y < self.height + 11]
        self.left_and_right = [(x, y) for x, y in marks if not -11 < x < self.width + 11]
        assert len(self.above_and_below + self.left_and_right) == len(marks), "a mark hides a cut"


def shift(marks, onto):
    """How far a part has to move for both of its marks to meet those on its neighbor."""
    assert len(marks) == len(onto) == 2, "an overlap doesn't have two marks"
    [moved] = {(to_x - x, to_y - y) for (x, y), (to_x, to_y) in zip(marks, onto)}
    return moved


def joined(parts, columns, width, height):
    """The RGB bytes of the whole guide. Only the marks say where each part goes."""
    places = [(0, 0)]
    for index, part in enumerate(parts[1:], 1):
        found = set()
        if index % columns:
            right, down = shift(part.above_and_below, parts[index - 1].above_and_below)
            assert parts[index - 1].width - right >= 60, "an overlap is under 10 mm"
            found.add((places[index - 1][0] + right, places[index - 1][1] + down))
        if index >= columns:
            right, down = shift(part.left_and_right, parts[index - columns].left_and_right)
            assert parts[index - columns].height - down >= 60, "an overlap is under 10 mm"
            found.add((places[index - columns][0] + right, places[index - columns][1] + down))
        [place] = found
        places.append(place)

    # It mustn't matter which part lies on top.
    results = set()
    for order in (1, -1):
        whole = bytearray(3 * width * height)
        for part, (left, top) in list(zip(parts, places))[::order]:
            assert 0 <= left <= width - part.width and 0 <= top <= height - part.height
            size = 3 * part.width
            for row in range(part.height):
                start = 3 * ((top + row) * width + left)
                whole[start:start + size] = part.rgb[row * size:(row + 1) * size]
        results.add(bytes(whole))
    [whole] = results
    return whole


def check_block(width, height, sheet_count, columns=1, design=DESIGN):
    """Returns the five joined guides."""
    print(f"Checking {width} x {height}", flush=True)
    with open_site(f"/?print={width}x{height}_{design}") as tab:
        let_it_grow(tab)
        printed = printed_on_each_paper(tab)
        saved = []
        for stage in range(1, 6):
            show_stage(tab, stage)
            saved.append(bytes(json.loads(tab.wait_for(SAVE_GUIDE))))

        press(tab, "Print all five guides")
        said = tab.wait_for("document.querySelector('.toolbar p').textContent")
        assert re.match(f"{sheet_count} sheets ", said), said
        press_print(tab)
        assert printed_on_each_paper(tab) == printed, "the routes differ"

    for paper, sheets in printed.items():
        assert len(sheets) == sheet_count, f"there are {len(sheets)} sheets of {paper}"
        assert len({sheet[:2] for sheet in sheets}) == 1, "the sheets aren't all one way round"
        each, guides = sheet_count // 5, []
        for stage in range(5):
            own = sheets[1 + stage * each:1 + (stage + 1) * each]
            whole = joined([Part(sheet) for sheet in own[1:] or own], columns, 6 * width, 6 * height)
            assert hashlib.sha256(whole).digest() == saved[stage], f"guide {stage + 1} differs"
            guides.append(whole)
    return guides
