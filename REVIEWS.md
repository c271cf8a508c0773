# Reviews

## 2027-01-08, second review, of ae02018

One new bug was found. The code is the same as in the review below, whose bug is still there. FIRST has the same meaning as it has there.

### Bug: after the browser's graphics restart, the guides go blank, and print blank

A browser restarts its graphics after a driver's fault or update, and the tab lives on. That's rare, but this page may stay open for days while inks dry. Here the restart was forced, by the DevTools command `Browser.crashGpuProcess`.

**Input.** In a fresh browser, with the first design:

1. Go to Carve, press "Print all five guides" and "Print the sheets", and close the dialog.
2. Restart the graphics, and wait a few seconds. Chromium tells the page that its canvases are restored.
3. Press "Next stage", and print again as in step 1, or by the browser's own Print.

**The right answer.** The same six sheets as in step 1, and the pictures back on the screen. README.md says that every guide on paper is "of the finished design on show".

**What it did.** After step 2, the guide, "Your paper afterward" and the five small stages are all empty, with no message. In step 3, the dialog's preview looks right, but **every guide on the printed sheets is blank,** and so is the cover's picture. There's no warning, and printing again gives the same. An A4 block gave 16 sheets with blank pictures.

No work is lost. A reload cures it, and so does Regrow and then Undo. "Save this guide" still works, and so does printing if the tab hadn't printed before the restart. Without step 2, the second printing is right.

### For the owner to decide

- **A narrow guide can be dragged out of sight.** Open `?print=75x320_FIRST` at 1280 × 800, go to Carve, zoom in fully, and drag to the right a few times. Only the brown mount is left, and the view stays there at the next stage.
- **A crash of the browser loses the last changes.** Killed 3 s after a change, it reopened with an earlier design, and said nothing. Kept prints was right, even half a second after a removal.
- **Two small things.** A link that's cut within `?print` gets no warning, though every later cut does. After you remove the 35th kept print by keyboard, Tab jumps back to the 27th.

### What was tried

All of it was on the released site, in headless Chromium. Sheets were printed only to PDFs, with no real print dialog.

- **Keeping.** Back and Forward among links, with and without the browser's cache of pages. Closing and killing the browser, blocked storage, a site in a subfolder, links with extra parameters, every cut of one link, and dates in three time zones.
- **Landscapes.** 70 random designs, on blocks of all sizes, had the same pixels with the Wasm blocked. 600 random drafts grew as kept prints with no panic, and one opened in 0.6 s after a fast scroll. 100 surprises, half with a 3 mm gouge on a small block, each had all six tones.
- **Controls.** 25 bursts of quick, random clicks each ended with the same guide and words as the design's link gave in a new tab. Also dragging off a dial, two fingers on two dials, a canceled touch, Ctrl+Z in dialogs, equal inks, and leaving Ink in the middle of mixing.
- **Saving.** Five guides in quick succession, and leaving Carve just after a save, lost no file, even at 320 × 320 with the processor slowed four times.
- **Windows.** The first block and the four extreme ones, at every step, in nine windows from 360 to 2560 px wide. No picture was stretched, no control was out of reach, and nothing scrolled sideways.

## 2027-01-08, of 206d86d

One bug was found. Nothing was wrong in any guide or sheet.

In the links below, FIRST stands for `3-1-1-2_66-80-40-45-50-60-70-55-65-50-70-30-60-0-55_rings_fine_f4d58d-eba05f-c4574a-6b3a5b-1f2440_cream`.

### Bug: Undo and then Redo on a friend's link loses your own design

**Input.** In a fresh browser:

1. Set Border to 7, and close the tab. That's your saved design.
2. Open `?print=border2_FIRST`, which is your friend's.
3. Press Undo to glance at yours, and Redo to go back to your friend's.
4. Press Regrow, and reload or close the tab.

**The right answer.** Your design is in Kept prints, as it is if you skip step 3. README.md says "Opening a link leaves your saved design alone until you change something, and then it goes to Kept prints", and the Kept prints dialog makes the same promise. You never edited your design or removed it.

**What it did.** Kept prints says "Nothing is kept yet", Undo is disabled, and the 7 mm design is nowhere in the browser's storage. There's no warning. It's already gone from storage after step 3.

Two tabs lose a design in the same way, and there the page invites it. Set Border to 7 in one tab. In a second, press Surprise me, set Border to 3, and close that tab. Reload the first, which says "Undo opens the one that was saved last". Press Undo and Redo, and reload. The second tab's design is gone, and nothing is kept.

README.md's other rule, that a design is kept only if it's replaced "in a tab that was showing a different one", can be read to allow this, since the tab showed it for a moment. So the two rules disagree here, and the page follows the one that loses work.

### For the owner to decide

- **Opening a kept print drops the design that you were working on.** Set Border to 9, open a kept print, and reload: the 9 mm design is gone. That follows the rules, since only Undo holds it, but looking up an old print doesn't feel like replacing your work. Should it be kept?
- **A border can change marks far inside the picture,** because it changes how slivers join. With `880634-7649-80735-215401_2-67-0-100-0-2-0-100-100-85-81-100-0-0-79_still_widest` and the first inks, a 10 mm border removes most of a streak in the lake, as far as 41 mm from the border. The first design changes 30 mm in, with a 2 mm gouge and a 7 mm border. The most seen with a 1 mm gouge was 15 mm. So guides with a border can't be mixed with guides without one, and the page doesn't say so.
- **Two limits that you've settled** are as README.md gives them. The worst leftovers with a 3 mm gouge were a spike 3.3 mm long and under 1 mm wide, and a neck 6 mm long and 2.5 mm wide. Typing a link's water level as 66 for 65 changes 9% of the first design's pixels, with no warning.
- **Two small things.** Ctrl+Z just after entering a Border puts the old number in the field, but the border doesn't change until you leave the field. On a phone 320 px wide, Compose scrolls sideways by 4 px.

### What was tried

All of it was on the released site, in headless Chromium. No real printer or print dialog was used.

- **The proved rules.** 584 random designs, each with a border and without, had every gouge, blocks from 75 to 320 mm, and many dials at their ends. A separate checker found no sliver and no break in a border. None panicked, and the slowest opened in 2.7 s. The first design also passed with every border and gouge. With a 4 mm border, its five guides mirror its print pixel for pixel, and their figures are within a point.
- **Paper.** Twenty blocks, with a 10 mm border, long ink names and a long address, gave the right count of sheets on A4 and Letter. Five kept their count and real size with large fonts, and on a phone in dark mode. 320 × 320 printed its 26 sheets in 7 s. Printing while a landscape grew gave one sheet and kept nothing.
- **Input.** Odd text in Border, a number left unentered before another control, and garbled links.
- **Keeping.** Two tabs, saving and removing twice, 300 kept prints on a phone, and full storage.
- **Failed downloads.** With the Wasm or the worker blocked, the first design has the same pixels.
