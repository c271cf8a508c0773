# One Block, Five Inks

This web page helps a beginner make a reduction print, in which every color comes from one block. You cut a little of the block away, print a pale ink, cut some more, and print a darker ink on top, until there are five. The page grows a landscape from a few dials, and gives you a mirrored carving guide for each of those five stages.

It's written in Stet, whose pages are experimental. It has been tried only in Chromium, and nobody has yet carved a block from it.

## Try it

You need Stet, and Node 22.15 or later. Start the page from this folder:

    stet run

Then open this link, which holds a whole design:

    http://127.0.0.1:8080/?print=150x100_border4_3-1-1-2_66-80-40-45-50-60-70-55-65-50-70-30-60-0-55_rings_fine_f4d58d-eba05f-c4574a-6b3a5b-1f2440_cream

1. You see a sunset over a lake, on a 150 × 100 mm block with a 4 mm border.
2. Press **Carve.** Stage 1 says "Cut away all that's striped, about 6% of the block", and then "Roll Naples yellow over the 94% that's still raised."
3. Press **Print all five guides,** and then **Print the sheets.** Print them at 100%, on A4 or Letter.

Six sheets come out. The cover has the finished print, what you'll need and the link. Each of the other five has one stage's instructions and its guide, at 150 × 100 mm, for you to trace onto the block.

To make a landscape of your own, go through the three steps:

- In **Compose,** give your block's size, any border, and the width of your smallest gouge. Drag the dials, or use the arrow keys. Regrow gives new shapes from the same dials.
- In **Ink,** take a set of five inks, or mix your own in any order.
- In **Carve,** print the guides, or save them as pictures.

Under the picture, Sketch shows the gradients before they become gouge marks, Slivers shows what was too thin to keep, and Watch it print rolls the inks on. Kept prints, at the top, has the designs that you may want again.

## What's proved, and what's only tested

These are proved for every input, though the proofs don't rule out a panic.

- **Stages.** Each stage's raised area lies within the previous stage's, pixel for pixel. A guide shows as gone exactly what earlier guides cut, and printing the five mirrored guides in turn gives the picture. Every pixel of a guide or a preview is given the right color.
- **Inks.** The printing order has just the inks that you chose, and none is lighter than one before it. Equally light inks keep the order of their pots. No ink goes over one that's darker in all of red, green and blue.
- **Slivers.** Every finished landscape has six pixels to the millimeter, and has no sliver left at its gouge's width. All that happens is that whole slivers, one at a time, join the tone with the longest boundary, or the darker in a tie. Nothing that's as wide as the gouge changes, and the joining comes to an end.
- **The border.** Its real width is worked out as the rules say. In a finished landscape, all five guides leave at least that width raised, and all five inks print on it.
- **Figures.** "Nothing", "less than 1%" and "more than 99%" are chosen in just the cases that the rules give, and any other figure is within a percentage point of the truth. A guide with nothing to cut shows no cut, and one with nothing to print shows nothing raised.
- **Parts.** A guide is whole up to 210 × 155 mm. Otherwise its parts cover it, stay on it, keep to their largest size, come in reading order and overlap by at least 10 mm, and no fewer could cover it. Neighbors have two marks at the same places, on their edges and at least 75 mm apart. A part's image has just the pixels of its place in the guide.
- **Saving.** One table decides what becomes of the saved design. It always saves an edit, and keeps a design only as the rules say. It gives up an unlisted design only for an edit to it, for undoing the opening of a print that has since been removed, or for an edit when the list has no room.
- **Kept prints.** Storing or removing a print touches only the entry under its link, and storing never deletes. Sorting the list puts the latest first, and drops none.

Everything else is only tested. That includes the landscape's shapes and marks, the formula for lightness, the order in which slivers are joined, that a border covers no more than its width, and links. It also includes the page itself: its words, which design it grows, what it puts on a canvas, a sheet or a file, and whether it gives the table the right facts and does as the table says.

- **Page tests** read back the words, the figures and the pictures. Random visits in several tabs check what's shown, saved and kept, and that no design is lost.
- **Old links** have fingerprints: ten for every pixel of their guides, and 300 more for their tones at low resolution. A change that altered none of these would go unnoticed.
- **A slow, plain model** checks the order of joining on small random pictures, and looks for leftover slivers in full-size landscapes.
- **The scripts in test/** print the built site to PDFs, join the parts at their marks, and check every pixel and size. They also try high contrast, a refused copy, a restart of the graphics and a real crash. A restored tab or a link after a crash is tried only in an acted one.

## The rules

### The picture

**Each stage's raised area lies within the previous stage's.** There are six tones, which are bare paper and five opaque inks, so the first stage cuts too.

**Inks go from lightest to darkest,** by relative luminance. Equally light inks keep the order of their pots, and draw a warning. Changing the inks never changes the carving.

**Different inks have different names.** An ink from the shelf, which includes White, has its own. Any other is named for the nearest and ends with its color code, as in "Ash gray mix #bbbbbb".

**A sliver joins the neighboring tone with which it shares the longest boundary.** SPEC.md calls that a border, but here the border is always the block's dark rim. A pixel is thin if a disc as wide as the gouge can't cover it while staying on one tone and on the block. A connected patch of thin pixels is a sliver, unless its own tone has the longest boundary with it, or ties for that. This exception keeps corners, which no disc can fill. Any other tie goes to the darker tone, and slivers are joined in reading order.

**A block is from 75 to 320 whole millimeters each way.** The landscape fills it without stretching: a wide block takes in more of the shore, and a tall one stands its ranges one above another. The gouge doesn't scale, so the gaps between its marks and the rule for slivers are in real millimeters on every block.

**A border is from 0 to 10 whole millimeters wide, and no stage cuts it.** A width of 0 is none. It runs along all four edges in the darkest ink, over a landscape that doesn't move or shrink. It's in every picture and in the stages' figures, and the cover says to leave it uncut. A scrap that it leaves too thin is a sliver like any other, and may join the border.

**A border is never narrower than the gouge.** A narrower one is widened to the next whole millimeter that's wide enough. Compose says so, and the cover and Kept prints give the real width. The design keeps the width that you typed, so a finer gouge brings it back.

**A picture is never left blank,** on the screen or on paper, even if the browser restarts its graphics.

### The guides

**A stage never hides a cut by rounding.** A cut that's under 1% of the block is "less than 1%". The share to roll over is "less than 1%" in place of 0%, and "more than 99%" in place of a 100% that isn't exact. A stage says so if it has nothing to cut or nothing to print, and then has no such step.

**Every guide on paper at 100% is the block's real size, mirrored, and of the finished design on show.** From any step, the browser's own Print gives the same sheets as "Print all five guides". They fit both A4 and Letter, and are all the same way round, on their side if either way would do. A saved guide or print is a PNG with six pixels to the millimeter, which it records.

**A draft can't be saved or printed.** A coarse draft shows while a dial is held. Until the landscape is finished, Print gives only a line that says to wait, and keeps nothing.

**A guide that's too large for its sheet comes in parts.** Up to 210 × 155 mm, either way round, there are six sheets. On any other block, each stage has a sheet with its instructions and a map, and then a sheet for each part. Parts are at most 250 × 170 mm, and as few as can cover the guide. They're alike at every stage, and numbered in reading order. Neighbors meet in the middle of the block, overlap by 10 mm, and share two crosshairs, just outside the guide at each end of the line to trim along.

**A zoomed guide can't be dragged out of sight.** Dragging stops at its own edge, and a guide that fits its frame stays in the middle.

### Designs and links

**The block and the border are part of the design,** in links, the saved design and Kept prints, so one landscape on two blocks is two prints. Each change to either is one step for Undo. Regrow and Surprise me keep both, and a change of block keeps the border. An entry that isn't a whole number in range is refused with the range, and changes nothing.

**A link holds a whole design, and an old link always gives the same guides.** It begins with the block's size, as in `150x100_`, and then the border, as in `border4_`. A link or a stored design that leaves those out is 200 × 150 mm, with no border. A link that's cut short, or has a number out of range, gets a warning and isn't opened.

### Saving

**The design that you edited last is still saved or in Kept prints,** whatever you do with links, tabs, Undo and Redo, unless you undid that edit or removed the print. The saved design is the one that was last edited or opened from Kept prints, and a new tab opens with it. Undo or Redo of an edit counts as an edit.

| When you | The design that was saved |
|-|-|
| edit it | is replaced, and isn't kept. |
| edit a different design, from a link or in another tab | goes to Kept prints, and is replaced. |
| open a link, or go over to a link's or another tab's design by Undo or Redo | stays saved. |
| open a kept print | goes to Kept prints if it isn't there, and is replaced by the print. |
| open the kept print that's already on show | stays saved, since nothing changes. |
| undo the opening of a print | is replaced if it's that print, and the list doesn't change. A print that you've since removed stays saved if another tab saved it. |

**A tab never follows another's changes,** even when it's reloaded, though Undo then shows the newer design.

**A change that's 3 seconds old outlasts a crash of the browser.** It counts from when you let go of the dial, close the color picker or enter the number. A new tab reopens with it. A restored tab with an earlier design, or one that opens a link, says that a later design has been found, and offers it.

**A kept print opens with the same guides and inks until you remove it.** The list outlasts the visit, and all tabs share it. A design goes on it when you save one of its guides or print its sheets, and otherwise only as the table says. The latest is first, and one that's kept again moves to the front, but opening one never reorders the list. Each has a small picture and the day when it was last kept. Removing one asks first.

**If the browser can't store the list,** the page says that the design wasn't kept, and offers its link. A print that you're opening then doesn't become the saved design.

## Limits

- **Corners, short necks and narrow points stay,** and nothing is proved about their size. With a 3 mm gouge, that can be a spike 1.2 mm wide and 3 mm long, or a hair 0.2 mm wide and 0.7 mm long. The cover says to round them off.
- **A wide gouge on a small block** leaves little of the landscape. At 3 mm on 75 × 75, the trees run together.
- **Don't mix guides that have different borders.** A border's inner edge can have small bumps, and marks can change farther in, by 4 cm in the worst case seen.
- **The largest block is heavy.** At 320 × 320 on a desktop, a landscape takes about 1.5 s to grow, and its sheets about 4 s to draw. Printing them takes the tab to nearly 2 GB, which may be too much for a phone.
- **Links have no check digits,** so a mistyped digit can give a slightly different landscape with no warning. The cover says to compare the picture with its own. An address that's cut before the end of "?print" opens like the plain one, with no warning.
- **With storage nearly full,** the copy against crashes can fail with no notice.
- **An edit in the first moment after a crash** can replace the later design, which takes that moment to come back.
- **Kept prints are in one browser,** and go if its data for the site is cleared. Chromium has room for about 28,000. A browser doesn't say whether printing was canceled, so a design is kept as soon as printing begins.

## Working on it

    stet run --watch      # serves the page, and rebuilds it as you edit
    stet prove            # proves the claims
    stet test --scripts   # also needs Chromium, and Python 3.10 or later
    stet release          # writes the site to site/dist

After changing the sheets, also run slow/every_layout.py, as its first lines say. The code is in site/src:

- rules/ has the rules for the picture and the guides, with their claims. The claims' own meaning of "sliver" is in wideness.stet and sliver_rule.stet, which share no code with what they check.
- landscape/ paints the layers and cuts their gradients, as Wasm, and growing.stet runs it in a worker. A change there can alter what old links show. If old_links.tests fails, keep its fingerprints, and give the new pictures a new kind of link.
- studio.stet has the current design, its history and its landscape. startup.stet chooses the design that the page opens with, and recovers from a crash.
- saving/ has a file for each place where a design can be: saved_design.stet, tab_design.stet, kept.stet and links.stet. moves.stet has the table, and autosave.stet carries it out.
- tour.stet has what's on show, and ui/ has the views. Nothing goes on paper but `Printout`, in ui/sheets.stet.
- visits.tests has the page tests' shared helpers, and saving/open_tabs.tests drives the tabs of the random visits. The scripts' shared steps are in test/visits.py.

The page uses Stet's look, icons, tabs, dialog, toasts, tooltips, shortcuts, undo and zoomable. The dials are its own, since Stet has no knob. The strip of stages isn't tabs, because none is selected while you compose. The six common sizes are too few for a combobox. The inks aren't a sortable list, because their order isn't yours to choose, and the kept prints aren't a data table, because they have one order and no columns.
