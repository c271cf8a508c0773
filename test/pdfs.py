"""Reads the pictures and the marks back from the PDFs that Chromium prints."""
import collections
import re
import zlib

PAPER_INCHES = {"A4": (8.27, 11.69), "Letter": (8.5, 11)}
MM_PER_POINT = 25.4 / 72

# `matrix` is the four numbers that scale or turn a picture. Lengths are in millimeters, and places
# are measured from the sheet's top left corner.
Picture = collections.namedtuple("Picture", "rgb matrix left top")
Sheet = collections.namedtuple("Sheet", "width height pictures marks")


def sheets_in(pdf):
    """Gives each sheet, with its largest picture first."""
    objects = dict(re.findall(rb"(\d+) 0 obj\n(.*?)\nendobj\n", pdf, re.S))

    def stream(number):
        return zlib.decompressobj().decompress(objects[number].split(b"stream\n", 1)[1])

    sheets = []
    for page in (body for body in objects.values() if re.match(rb"<</Type /Page\b", body)):
        points = re.search(rb"/MediaBox \[0 0 (\S+) (\S+)\]", page).groups()
        sheet = Sheet(*(float(side) * MM_PER_POINT for side in points), [], [])
        matrices = [(MM_PER_POINT, 0, 0, MM_PER_POINT, 0, 0)]
        for line in stream(re.search(rb"/Contents (\d+)", page)[1]).splitlines():
            e, f, g, h, x, y = matrices[-1]
            match line.split():
                case [b"q"]:
                    matrices.append(matrices[-1])
                case [b"Q"]:
                    matrices.pop()
                case [*numbers, b"cm"]:
                    a, b, c, d, right, up = map(float, numbers)
                    matrices[-1] = (
                        a * e + b * g, a * f + b * h, c * e + d * g, c * f + d * h,
                        right * e + up * g + x, right * f + up * h + y,
                    )
                case [name, b"Do"]:
                    number = re.search(name + rb" (\d+) 0 R", page)[1]
                    if b"/Subtype /Image" in objects[number]:
                        picture = Picture(stream(number), (e, f, g, h), x, sheet.height - y - h)
                        sheet.pictures.append(picture)
                case [b"-1.8", b"0", b"m"]:  # This begins the cross in a mark.
                    sheet.marks.append((x, sheet.height - y))
        sheet.pictures.sort(key=lambda picture: -len(picture.rgb))
        sheets.append(sheet)
    return sheets
