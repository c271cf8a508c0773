# Reviews

## 2027-01-08, of 206d86d

One bug was found. Nothing was wrong in any guide or sheet.

In the links below, FIRST stands for `3-1-1-2_66-80-40-45-50-60-70-55-65-50-70-30-60-0-55_rings_fine_f4d58d-eba05f-c4574a-6b3a5b-1f2440_cream`.

### Bug: Undo and then Redo on a friend's link loses your own design

**Input.** In a fresh browser:

1. Set Border to 7, and close the tab. That's your saved design.
2. Open `?print=border2_FIRST`, which is your friend's.
3. Press Undo to glance at yours, and Redo to go back to your friend's.
4. Press Regrow, and reload or close the tab.

**The right answer.** Your design is in Kept prints, as it is if you skip step 3. README.md says "Opening a link leaves your saved design alone until you change something, and then it goes to Kept prints", and the Kept prints dialog makes the same promise. You never edited your design or removed it.

**What it did.** Kept prints says "Nothing is kept yet", Undo is disabled, and the 7 mm design is nowhere in the browser's storage. There's no warning. It's already gone from storage after step 3.

Two tabs lose a design in the same way, and there the page invites it. Set Border to 7 in one tab. In a second, press Surprise me, set Border to 3, and close that tab. Reload the first, which says "Undo opens the one that was saved last". Press Undo and Redo, and reload. The second tab's design is gone, and nothing is kept.

README.md's other rule, that a design is kept only if it's replaced "in a tab that was showing a different one", can be read to allow this, since the tab showed it for a moment. So the two rules disagree here, and the page follows the one that loses work.

### For the owner to decide

- **Opening a kept print drops the design that you were working on.** Set Border to 9, open a kept print, and reload: the 9 mm design is gone. That follows the rules, since only Undo holds it, but looking up an old print doesn't feel like replacing your work. Should it be kept?
- **A border can change marks far inside the picture,** because it changes how slivers join. With `880634-7649-80735-215401_2-67-0-100-0-2-0-100-100-85-81-100-0-0-79_still_widest` and the first inks, a 10 mm border removes most of a streak in the lake, as far as 41 mm from the border. The first design changes 30 mm in, with a 2 mm gouge and a 7 mm border. The most seen with a 1 mm gouge was 15 mm. So guides with a border can't be mixed with guides without one, and the page doesn't say so.
- **Two limits that you've settled** are as README.md gives them. The worst leftovers with a 3 mm gouge were a spike 3.3 mm long and under 1 mm wide, and a neck 6 mm long and 2.5 mm wide. Typing a link's water level as 66 for 65 changes 9% of the first design's pixels, with no warning.
- **Two small things.** Ctrl+Z just after entering a Border puts the old number in the field, but the border doesn't change until you leave the field. On a phone 320 px wide, Compose scrolls sideways by 4 px.

### What was tried

All of it was on the released site, in headless Chromium. No real printer or print dialog was used.

- **The proved rules.** 584 random designs, each with a border and without, had every gouge, blocks from 75 to 320 mm, and many dials at their ends. A separate checker found no sliver and no break in a border. None panicked, and the slowest opened in 2.7 s. The first design also passed with every border and gouge. With a 4 mm border, its five guides mirror its print pixel for pixel, and their figures are within a point.
- **Paper.** Twenty blocks, with a 10 mm border, long ink names and a long address, gave the right count of sheets on A4 and Letter. Five kept their count and real size with large fonts, and on a phone in dark mode. 320 × 320 printed its 26 sheets in 7 s. Printing while a landscape grew gave one sheet and kept nothing.
- **Input.** Odd text in Border, a number left unentered before another control, and garbled links.
- **Keeping.** Two tabs, saving and removing twice, 300 kept prints on a phone, and full storage.
- **Failed downloads.** With the Wasm or the worker blocked, the first design has the same pixels.
