// The border, from its field to every place that shows it.
import test_tabs { BrowserTab, css }
import ./old_links { first_fingerprint }
import ./pictures { Image }
import ./visits {
  border_field, color_at, copied_query, hold_dial, let_it_grow, open_kept, open_studio, saved_by,
  saved_fingerprint, set_border, show_stage,
}

with test_tabs

const indigo: u32 = 0x1f2440ff
const leave_raised: u32 = 0xc9c2b4ff

fn saved_print(tab: BrowserTab) -> Image {
  tab.click("Carve")
  let_it_grow()
  saved_by(tab, "Save the print", "finished-print.png")
}

fn saved_guide(tab: BrowserTab, stage: Int) -> Image {
  show_stage(tab, stage)
  saved_by(tab, "Save this guide", "stage-{stage}-mirrored-guide.png")
}

fn cover(tab: BrowserTab) -> Text {
  tab.set_printing(true)
  words = tab.texts(css(".cover"))[0]
  tab.set_printing(false)
  words
}

fn pixel(image: Image, x: Int, y: Int) -> u32 { image.bytes.load_be32(4 * (y * image.width + x)) }

// How many of the outer pixels are this color, all the way round.
fn rim(image: Image, color: u32) -> Int {
  var depth = min(image.width, image.height)
  for y in 0..image.height {
    for x in 0..image.width {
      if pixel(image, x, y) != color {
        depth = min(depth, min(min(x, image.width - 1 - x), min(y, image.height - 1 - y)))
      }
    }
  }

  depth
}

test "a 4 mm border prints in the darkest ink, over a landscape that stays put, and is counted" {
  set_time_limit(240s)
  tab = open_studio()
  tab.click("Stage 5: Indigo")
  expect tab.has_text(css(".instructions"), "Roll Indigo over the 17% that's still raised.")
  set_border(tab, "4")
  print = saved_print(tab)
  expect (print.width, print.height, rim(print, indigo)) == (1200, 900, 24)
  expect [pixel(print, 350, 23), pixel(print, 350, 24), pixel(print, 740, 150)]
    == [indigo, 0xeba05fff, 0xfaf3e0ff]
  for stage in 1..=5 { expect rim(saved_guide(tab, stage), leave_raised) >= 24 }
  expect tab.has_text(css(".instructions"), "Roll Indigo over the 23% that's still raised.")
}

test "with its border taken off, a design has its old link and guides, and Undo takes two steps" {
  set_time_limit(240s)
  tab = open_studio()
  expect tab.value(border_field) == "0"
  set_border(tab, "4")
  set_border(tab, "0")
  expect copied_query(tab) == "print={old_links.code(:first)}"
  expect saved_fingerprint(tab) == first_fingerprint(:first)
  expect not cover(tab).contains("border")
  tab.click("Compose")
  tab.click("Undo")
  expect tab.value(border_field) == "4"
  tab.click("Undo")
  expect tab.value(border_field) == "0" and tab.is_disabled("Undo")
}

test "a border that isn't whole or in range is refused with the range, and leaves nothing to undo" {
  set_time_limit(120s)
  before = each("0", "4")
  tab = open_studio(if before == "0" { "/" } else { "/?print={old_links.code(:framed)}" })
  for typed in ["11", "-1", "2.5", "abc", "", "1e1", "9".repeat(30)] {
    set_border(tab, typed)
    expect tab.has_text(css(".toast"), "The border has to be in whole millimeters, from 0 to 10.")
    tab.click("Dismiss")
    expect tab.value(border_field) == before and tab.is_disabled("Undo")
  }
}

test "the border follows the darkest ink, and Regrow, Surprise me and a change of block keep it" {
  set_time_limit(240s)
  tab = open_studio()
  set_border(tab, "5")
  guides = saved_fingerprint(tab)
  tab.click("Ink")
  tab.type("Pot 1", "#000000")
  expect rim(saved_print(tab), 0x000000ff) == 30
  show_stage(tab, 1)
  expect saved_fingerprint(tab) == guides
  tab.click("Compose")
  for button in ["Regrow", "Surprise me", "Turn the block"] {
    tab.click(button)
    expect tab.value(border_field) == "5"
  }

  turned = saved_print(tab)
  expect (turned.width, turned.height, rim(turned, 0x000000ff)) == (900, 1200, 30)
}

test "a border that's narrower than the gouge is widened while that gouge is chosen, and she's told" {
  set_time_limit(240s)
  tab = open_studio()
  set_border(tab, "1")
  for (tool, note, pixels) in [
    ("3 mm", "Widened to 3 mm for your gouge", 18),
    ("1.5 mm", "Widened to 2 mm for your gouge", 12),
    ("1 mm", "Left uncut, to carry the roller", 6),
  ] {
    tab.click("Compose")
    tab.click(tool)
    expect tab.value(border_field) == "1" and tab.texts(css(".border-note")) == [note]
    expect rim(saved_print(tab), indigo) == pixels
  }
}

// The different colors that are just inside the middles of the four edges.
fn edges(tab: BrowserTab, canvas: Str) -> Text {
  points = [(100.0, 2.0), (2.0, 75.0), (198.0, 75.0), (100.0, 148.0)]
  Set.of(points.map(((x, y)) => color_at(tab, x, y, canvas: canvas))).keys().join(" ")
}

test "the border is in the sketch, the slivers, a draft and the small pictures" {
  set_time_limit(240s)
  tab = open_studio("/?print={old_links.code(:framed)}")
  for (lens, color) in [("Sketch", "1f2440"), ("Slivers", "484848"), ("Preview", "1f2440")] {
    tab.click(lens)
    expect edges(tab, ".easel canvas") == color
  }

  hold_dial(tab, :mist)
  let_it_grow()
  expect tab.attribute(css(".easel canvas"), "width") == "400"
  expect edges(tab, ".easel canvas") == "1f2440"
  tab.pointer_up()
  let_it_grow()

  tab.click("Stage 3: Madder")
  for canvas in [".proof canvas", ".strip [aria-pressed=true] canvas"] {
    expect edges(tab, canvas) == "c4574a"
  }
}

test "all of Compose fits a laptop's window and a phone's width, even with a widened border" {
  set_time_limit(120s)
  tab = open_studio()
  set_border(tab, "1")
  for tool in ["1 mm", "3 mm"] {
    tab.resize(1280, 800)
    tab.click(tool)
    controls = tab.bounding_box(css(".controls"))
    expect controls.y >= 0.0 and controls.y + controls.height <= 800.0
    for width in [390, 320] {
      tab.resize(width, 800)
      expect not tab.overflows_horizontally(css("html, .controls, .sides"))
    }
  }
}

test "on A4, a 10 mm border adds no sheet, and the cover says to leave it uncut" {
  set_time_limit(240s)
  tab = open_studio()
  tab.type("Common sizes", "A4 (297 × 210 mm)")
  set_border(tab, "10")
  tab.click("Carve")
  tab.click("Print all five guides")
  expect tab.has_text(css(".toolbar"), "16 sheets") and tab.count(css(".leaf")) == 16
  expect tab.has_text(css(".cover"), "Leave the 10 mm border uncut.")
  expect tab.has_text(css(".cover"), "/?print=297x210_border10_{old_links.code(:first)}")
}

test "the cover and Kept prints give a widened border's real width" {
  set_time_limit(120s)
  tab = open_studio("/?print={old_links.code(:widened)}")
  expect tab.value(border_field) == "1" and cover(tab).contains("Leave the 2 mm border uncut.")
  tab.resize(320, 568)
  tab.click("Kept prints")
  expect tab.texts(css(".kept-print small")) == ["101 × 125 mm", "1.5 mm gouge", "2 mm border"]
  expect not tab.overflows_horizontally(css("html, dialog, .kept-print"))
}

test "a landscape with and without a border is two kept prints, and a reload or a link keeps it" {
  set_time_limit(300s)
  tab = open_studio()
  _ = saved_guide(tab, 1)
  set_border(tab, "4")
  _ = saved_guide(tab, 1)
  tab.click("Kept prints")
  let_it_grow()
  expect tab.texts(css(".kept-print small"))
    == ["200 × 150 mm", "1 mm gouge", "4 mm border", "200 × 150 mm", "1 mm gouge"]
  expect edges(tab, "canvas[aria-label='Print 1']") == "1f2440"
  expect color_at(tab, 58.0, 2.0, canvas: "canvas[aria-label='Print 2']") == "eba05f"

  tab.reload()
  let_it_grow()
  friend = open_studio("/?{copied_query(tab)}", browser: "friend")
  expect [tab.value(border_field), open_studio().value(border_field), friend.value(border_field)]
    == ["4", "4", "4"]
  expect saved_fingerprint(friend) == first_fingerprint(:framed)
  expect saved_fingerprint(tab) == first_fingerprint(:framed)

  tab.reload()
  open_kept(tab, 2)
  expect tab.value(border_field) == "0" and saved_fingerprint(tab) == first_fingerprint(:first)
}
