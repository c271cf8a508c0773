# One Block, Five Inks

A web page that grows a landscape and plans it as a reduction print. You print a pale ink, cut away part of the block, and print a darker ink on top, five times over.

1. **Compose.** Give the size of your block, and the width of a border if you want one. Drag the dials for the sky, hills, water and trees, or use the arrow keys. Regrow gives new shapes from the same dials. Say how wide your smallest gouge is.
2. **Ink.** Take a set of five inks, or mix your own in any order.
3. **Carve.** Each stage has a mirrored guide. Print all five at your block's real size, or save them as pictures.

Under the picture, Sketch shows the gradients before they become gouge marks, Slivers shows what was too thin to keep, and Watch it print rolls the inks on. **Kept prints,** at the top, has the designs that you may want again.

It's written in Stet, whose pages are experimental. It has been tried only in Chromium, and nobody has yet carved a block from it.

    stet run --watch      # serves the page
    stet prove            # proves the claims
    stet test --scripts   # needs Node 22.15 or later, Chromium, and Python 3.10 or later
    stet release          # writes the site to site/dist

After changing the sheets, also run slow/every_layout.py, as its first lines say.

## The rules

Whatever isn't called proved here is only tested. The proofs are about how pictures and figures are worked out, and not about how the page shows or prints them (see "Where the proofs stop").

**Each stage's raised area lies within the previous stage's, pixel for pixel.** This is proved for any picture. It's also proved that a guide shows as gone exactly what earlier guides cut, that printing the five mirrored guides in turn on bare paper gives the picture, and that every pixel of a guide or a preview is given the right color.

**Inks go from lightest to darkest,** by relative luminance. It's proved that the order has just the inks that you chose, that none is lighter than one before it, that equally light inks keep the order of their pots, and that no ink goes over one that's darker in all of red, green and blue. The formula for luminance is only tested, against published values.

**A sliver below the tool's width joins the neighboring tone with which it shares the longest border.** For any picture and any tool, it's proved that:

- no sliver is left, though corners, short necks and narrow points can be, and nothing is proved about their size;
- all that happens is that whole slivers, one at a time, take the tone of their longest border, or the darker in a tie;
- nothing that's as wide as the tool is changed;
- the joining comes to an end.

Every finished landscape is proved to keep the first three at its gouge's width, on any block and with any border, and to have six pixels to the millimeter. "Sliver" has the meaning that's given under "What the brief left open". The order in which slivers are joined is only tested.

**A stage never hides a cut by rounding.** It says "less than 1%" if there's something to cut but it's under 1% of the block, and that there's nothing to cut if there's nothing. It says to roll over "more than 99%" in place of a 100% that isn't exact. It never says to roll over "0%", but "less than 1%", or that there's nothing to print if nothing is raised. For any picture, it's proved that each of those is chosen in just those cases, that any other figure is within a percentage point of the truth, that a guide with nothing to cut shows no cut, and that one with nothing to print shows nothing raised.

**A block is from 75 to 320 whole millimeters each way.** Any other size is refused with the range, and the block stays. Each change is one step for Undo, and Regrow and Surprise me keep the block. The landscape is composed to fill it, without stretching. The gouge doesn't scale, so its marks and the rule for slivers are in real millimeters on every block.

**The block is part of the design,** in links, the saved design and Kept prints, so one landscape on two blocks is two prints. A link that's cut short, or has a size out of range, gets a warning and never opens on another block. Links and designs that give no size are 200 × 150 mm, with the guides that they always had.

**A border is from 0 to 10 whole millimeters wide,** and 0 is none. Any other width is refused with the range, and the border stays. It runs along all four edges of the block in the darkest ink, and no stage cuts any of it. It lies over the landscape, which doesn't move or shrink. It's in every picture and in the stages' figures, and the cover gives its width and says to leave it uncut. A design with no border has the link and the guides that it always had. For every finished landscape, it's proved that all five guides leave the whole border raised, and that all five inks print on it. That it covers no more of the landscape than its width is only tested.

**The border gets no exception from the rule for slivers.** A scrap of the landscape that it leaves too thin joins a neighbor, which may be the border. So its inner edge can have small bumps, and marks can change farther in, by 4 cm in the worst case seen. Don't mix guides that have different borders.

**A border is never narrower than the gouge.** A narrower one would be a sliver itself, so it's widened, in whole millimeters: 1 mm becomes 2 with a 1.5 or 2 mm gouge, and 1 or 2 mm becomes 3 with a 3 mm gouge. Compose says so, and the cover and Kept prints give the real width. The design keeps the width that you typed, so a finer gouge brings it back. It's proved that the real width is worked out in just this way, and that the border in the picture is at least that wide.

**The border is part of the design,** in links, the saved design and Kept prints. Each change is one step for Undo, and Regrow, Surprise me and a change of block keep it. A link that's cut short, or whose border is out of range, gets the usual warning.

**The design that you edited last is still saved or in Kept prints,** whatever you do with links, tabs, Kept prints, Undo and Redo, unless you undid that edit or removed the print. The saved design is given up only by an edit to it, or by Undo or Redo of an edit, and those keep nothing. Going over to a link's design or another tab's isn't an edit, even by Undo or Redo, and leaves the saved design saved. Opening a print isn't one either, and keeps the saved design that it replaces. It's proved that the table which decides this gives up an unlisted design only for an edit to it, or for undoing the opening of a print that you've since removed, that it always saves an edit, and that it keeps a design only as the list below says. That the page gives the table the right facts, and does as it says, is only tested.

**A change that's 3 seconds old outlasts a crash of the browser.** A new tab reopens with it. A tab that the browser restores with an earlier design, or one that opens a link, says that a later design has been found, and offers it. A change counts from when you let go of the dial, close the color picker or enter the number.

**A kept print opens with the same guides and inks until you remove it,** whatever you do in any tab. The list outlasts the visit, and all tabs share it. A design goes on it only:

- when you save one of its guides, or print its sheets by either route;
- when it's the saved design, and you edit a different one, or undo or redo an edit to that;
- when it's the saved design, it isn't listed, and you open a print.

The latest is first, and one that's kept again moves to the front. Each has a small picture and the day when it was last kept. Opening one makes it the saved design, unless it's already on show, when nothing changes. Opening never reorders the list. Undo takes that back, and adds nothing to the list. Removing one asks first. If the browser can't store the list, the page says that the design wasn't kept, and offers its link, and a print that you're opening doesn't become the saved design. It's proved that storing or removing a print touches only the entry under that print's link, that storing never deletes, and that sorting the list puts the latest first and drops none. That a design gets kept, that different designs have different links, and that a kept print opens as it was, are only tested.

**Every guide on paper at 100%, whole or joined at its marks, is the block's real size, mirrored, and of the finished design on show.** From any step, the browser's own Print gives the same sheets as "Print all five guides", and they fit both A4 and Letter. While the landscape is a draft or still growing, it gives only a line that says to wait, and keeps nothing. A saved guide or print is a PNG with six pixels to the millimeter, which it records.

**A guide that's too large for its sheet comes in parts.** Up to 210 × 155 mm, either way round, there are six sheets. On any other block, each stage has a sheet with its instructions and a map, and then a sheet for each part. Parts are at most 250 × 170 mm, all the same way round, and as few as can cover the guide. They're alike at every stage, and numbered in reading order as they lie on the block. Neighbors overlap by 10 mm, and share two marks. For every block, it's proved that:

- the guide is whole up to 210 × 155 mm, and otherwise its parts cover it, stay on it, and keep to that size;
- the parts are in reading order and overlap by at least 10 mm, and no fewer could cover the guide;
- neighbors have two marks at the same places of the block, on their edges and at least 75 mm apart;
- a part's image has just the pixels of its place in the guide.

**A picture is never left blank,** on the screen or on paper. If the browser restarts its graphics, every picture comes back by itself, and the sheets print as before.

**A zoomed guide can't be dragged out of sight.** Across and down alike, dragging stops at the guide's own edge, and a guide that fits its frame stays in the middle.

**Different inks have different names.** An ink from the shelf, which includes White, has its own. Any other is named for the nearest and ends with its color code, as in "Ash gray mix #bbbbbb".

### Limits

- **Corners, short necks and narrow points stay.** With a 3 mm gouge, that can be a spike 1.2 mm wide and 3 mm long, or a hair 0.2 mm wide and 0.7 mm long. The cover says to round off any corner or point that's too narrow for the gouge.
- **A wide gouge on a small block** leaves little of the landscape. At 3 mm on 75 × 75, the trees run together.
- **The largest block is heavy.** At 320 × 320 on a desktop, a landscape takes about 1.5 s to grow, and its sheets about 4 s to draw. Printing them takes the tab to nearly 2 GB, which may be too much for a phone. At 200 × 150, those are 0.5 s, 0.8 s and 0.7 GB.
- **Links have no check digits,** so a mistyped digit can give a slightly different landscape with no warning. The cover says to compare the picture with its own after typing the link.
- **An address that's cut before the end of "?print"** isn't a link to a print, so it opens like the plain address, with no warning.
- **With storage nearly full,** the copy against crashes can fail with no notice.
- **An edit in the first moment after a crash** can replace the later design, which takes that moment to come back.
- **Kept prints are in one browser,** and go if its data for the site is cleared. Chromium has room for about 28,000. A browser doesn't say whether printing was canceled, so the design is kept as soon as printing begins.

### Where the proofs stop

They don't rule out a panic, and they say nothing of the landscape's shapes, the gouge marks, links, or the page itself: which design it grows, and which image it puts on a canvas, a sheet or a file. Nor do they cover the words on the page, or drawing the parts and their marks on the sheets. Those are only tested, and the page only in Chromium.

- **An old link gives the same guides.** Ten links, with every tool and every sky, three of them for other blocks and two with borders, have a fingerprint of every pixel of their five guides. The PNGs that the page saves from those links have to match it too, and to record their real size. Three hundred more, at 200 × 150 mm, have a fingerprint of their tones at one pixel to the millimeter, before slivers are removed. A change that altered none of these would go unnoticed.
- **Slivers.** A slow, plain model checks the order of joining on small random pictures, with each real tool. It also looks for leftover slivers and lost wide shapes in ten full-size landscapes, and for leftover slivers on the four extreme blocks and in eight more with borders. The proofs' own meaning of "sliver" is in rules/wideness.stet and rules/sliver_rule.stet.
- **The sheets.** For one link, test/printed_sheets.py prints the built site to a PDF on A4 and on Letter. It checks that each guide is 200 × 150 mm and isn't flipped, that every pixel matches the fingerprint and the canvas on the screen, and that following the guides gives the picture on the cover. Every step and dialog has to print the same pictures, and a draft none. A second link, with the longest names of inks, has to fit six sheets.
- **The parts.** test/printed_parts.py prints an A4 block and the largest one, on both papers and by both routes. It counts the sheets, joins each stage's parts by where their marks are in the PDF, and compares every pixel with the saved guide. Sizes and marks have to be right to a hundredth of a millimeter. slow/every_layout.py does the same for 21 more blocks, on each side of every limit, and for five with borders. test/printed_border.py does it for A4 with a 10 mm border, which has to be on the four edges and not along the join.
- **A restart of the graphics.** test/graphics_restart.py forces one in Compose, Carve, Kept prints and an A4 block's sheets, and compares every canvas and every sheet with what it was.
- **A crash.** test/browser_crash.py kills Chromium 3 seconds after a change, and reopens the page. Restored tabs and links are tried only in an acted crash.
- **Kept prints.** Two tabs are checked against a model of the rules, through shuffled changes, links, reloads, saving, printing, opening and removing. Longer random visits, with Undo and Redo, look after every step for a design that has been lost.
- **The rest.** Page tests read back the figures, and some points of the preview and the thumbnails. They also check that each of several tabs keeps its own design, that nothing lies over a guide, and that guides of six shapes drag just to their corners. test/high_contrast.py checks the colors of the inks and the legend in high contrast.

## What the brief left open

- **What counts as a sliver.** A pixel is thin if a disc as wide as the tool can't cover it while staying on one tone and on the block. A connected patch of thin pixels is a sliver, whether it's a speck, a whisker or a neck, unless its longest border is with the wide part of its own tone. That exception keeps corners, which no disc can fill, and it also lets a short neck or a narrow point stay.
- **Ties.** A patch keeps its own tone if that ties for the longest border, and otherwise takes the darker. Slivers are joined in reading order. Inks that are equally light keep the order of their pots, and draw a warning.
- **Tones.** There are six: bare paper and five opaque inks. So the first stage cuts too. Changing the inks never changes the carving.
- **The tool** also sets how far apart the gouge marks are. There are six pixels to the millimeter, except for the coarse drafts that show while a dial is held, which can't be saved.
- **Other blocks.** Shapes scale with the block, alike across and down. A wide block takes in more of the shore, and a tall one stands its ranges one above another. A link begins with its size, as in `150x100_`, unless that's 200 × 150. Any border comes next, as in `border4_`.
- **Sheets.** All of a design's sheets are the same way round, and on their side if either way would do. Parts meet in the middle of the block. Their marks are crosshairs just outside the guide, at each end of the line to trim along. A stage with nothing to print has no Print step.
- **Keeping a design.** The saved design is the one that was edited last, or opened from Kept prints, and a new tab opens with it. A tab never follows another's changes, even when it's reloaded, though Undo then shows the newer design. A link holds a whole design, and the cover sheet has it too. Opening a link leaves your saved design alone until you edit the link's, and then yours goes to Kept prints.

## The code

In site/src:

- rules/ has the rules for stages, inks, slivers, shares, blocks, borders and parts, and their claims, with the lemmas in rules/proofs/.
- landscape/ paints the layers and cuts their gradients. It runs as Wasm, in a worker. frame.stet fits it to a block. A link holds only the block, border, dials and seeds, so a change here can alter the pictures that old links show. If old_links.tests fails, keep its fingerprints, and give the new pictures a new kind of link.
- studio.stet has the design and its history, keeping.stet the saved design and links, and kept.stet the kept prints. moves.stet says what each kind of step does to the saved design, with its claims. tour.stet has what's on show, and ui/ has the views.
- Nothing goes on paper but `Printout`, in ui/sheets.stet.

It uses Stet's look, icons, tabs, dialog, toasts, tooltips, shortcuts, undo and zoomable. The dials are its own, since Stet has no knob, and each has a plain slider behind it. The strip of stages is buttons and not tabs, because none is selected while you compose. The common sizes are a plain select and not a combobox, since there are only six. The inks aren't in a sortable list, because their order isn't yours to choose. The kept prints are a plain list and not a data table, since they have one order and no columns to sort or filter.
