#!/usr/bin/env python3
"""Checks the guides on paper on each side of every limit. It takes a few minutes.

    stet build && SITE=site/tmp/site slow/every_layout.py
"""
import pathlib
import sys

sys.path.insert(0, str(pathlib.Path(__file__).parent.parent / "test"))
from joining import DESIGN, check_block

for size in [(75, 75), (150, 100), (210, 155), (155, 210), (75, 156), (75, 210)]:
    check_block(*size, sheet_count=6)
for size in [(211, 155), (156, 156), (250, 170), (170, 240), (170, 241), (170, 250), (75, 211)]:
    check_block(*size, sheet_count=11)
for size in [(251, 170), (320, 75), (320, 250)]:
    check_block(*size, sheet_count=16, columns=2)
for size in [(75, 320), (171, 171), (210, 297), (250, 320)]:
    check_block(*size, sheet_count=16)
check_block(320, 251, sheet_count=26, columns=2)

# A border adds a line to the cover, which mustn't spill onto another sheet.
BORDERED = f"border10_{DESIGN}"
for size in [(75, 75), (200, 150), (155, 210)]:
    check_block(*size, sheet_count=6, design=BORDERED)
check_block(320, 75, sheet_count=16, columns=2, design=BORDERED)
check_block(320, 320, sheet_count=26, columns=2, design=BORDERED)
