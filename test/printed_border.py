#!/usr/bin/env python3
"""Checks that on an A4 block, a border is on the joined guides' four edges and not along the join."""
from joining import check_block
from visits import FIRST_DESIGN

DESIGN = f"border10_{FIRST_DESIGN}"
WIDTH, HEIGHT, BORDER = 6 * 297, 6 * 210, 6 * 10
RAISED = bytes.fromhex("c9c2b4")


def row(guide, y):
    return guide[3 * WIDTH * y:3 * WIDTH * (y + 1)]


guides = check_block(297, 210, sheet_count=16, columns=2, design=DESIGN)
for guide in guides:
    for y in range(HEIGHT):
        edge = RAISED * (BORDER if BORDER <= y < HEIGHT - BORDER else WIDTH)
        assert row(guide, y).startswith(edge) and row(guide, y).endswith(edge), "the border is cut"

# The last stage has cleared the sky, so only the border's two sides cross it.
assert row(guides[4], 2 * BORDER).count(RAISED) == 2 * BORDER, "something else stands in the sky"
