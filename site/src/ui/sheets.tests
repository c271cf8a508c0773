import codec
import test_tabs { BrowserTab, css, open_tab }
import ../old_links
import ../visits { color_at, hold_dial, kept_codes, let_it_grow, link_a, open_studio }

with test_tabs

test "each stage has a sheet with its own guide, which prints at the block's real size" {
  set_time_limit(120s)
  tab = open_studio()
  tab.click("Carve")
  tab.click("Print all five guides")
  tab.set_printing(true)
  expect tab.texts(css(".leaf h2")) == [
    "One Block, Five Inks",
    "Stage 1 of 5: Naples yellow",
    "Stage 2 of 5: Apricot",
    "Stage 3 of 5: Madder",
    "Stage 4 of 5: Mulberry",
    "Stage 5 of 5: Indigo",
  ]

  pixels_per_mm = 96.0 / 25.4
  for box in tab.bounding_boxes(css(".leaf > canvas")) {
    expect box.width.is_near(200.0 * pixels_per_mm, 0.1)
      and box.height.is_near(150.0 * pixels_per_mm, 0.1)
  }

  expect tab.bounding_boxes(css(".ruler")).all(box => box.width.is_near(50.0 * pixels_per_mm, 0.1))

  // This part of the sky takes the second ink, so it stands until stage 3 cuts it.
  sky = [1, 2, 4, 5].map(
    stage => color_at(tab, 140.0, 12.0, canvas: ".printout [data-stage='{stage}'] > canvas")
  )
  expect sky == ["c9c2b4", "c9c2b4", "ffffff", "ffffff"]
}

test "a guide and the print are saved as PNG files at full size" {
  set_time_limit(120s)
  tab = open_studio()
  tab.click("Stage 4: Mulberry")
  tab.click("Save this guide")
  tab.click("Save the print")
  let_it_grow()
  files = tab.downloads()
  expect files.map(file => file.name) == ["stage-4-mirrored-guide.png", "finished-print.png"]
  for file in files {
    expect file.body[1..].starts_with("PNG")
      and file.body.be32(16) == 1200
      and file.body.be32(20) == 900
  }

  expect files[0].body != files[1].body
}

test "a saved guide and the saved print each record 6,000 pixels to the meter, both ways" {
  set_time_limit(120s)
  tab = open_studio()
  tab.click("Carve")
  tab.click("Save this guide")
  tab.click("Save the print")
  let_it_grow()

  // This is a whole pHYs chunk. Its checksum is from Python's zlib.
  chunk = codec.from_hex("000000097048597300001770000017700175687526") else panic("it's hex")
  expect tab.downloads().map(file => file.body.contains(chunk)) == [true, true]
}

test "an earlier landscape can't be saved while a new one is growing" {
  tab = open_studio()
  tab.click("Carve")
  tab.click("Regrow")
  expect tab.is_disabled("Save this guide") and tab.is_disabled("Save the print")
  let_it_grow()
  expect tab.is_enabled("Save this guide")
}

test "the guide that's saved follows the stage, and the print doesn't" {
  set_time_limit(120s)
  tab = open_studio()
  for stage in ["Stage 2: Apricot", "Stage 5: Indigo"] {
    tab.click(stage)
    tab.click("Save this guide")
    tab.click("Save the print")
  }

  let_it_grow()
  saved = tab.downloads().map(file => file.body)
  expect saved[0] != saved[2] and saved[1] == saved[3]
}

test "the cover lists the chosen tool, and the inks in printing order" {
  set_time_limit(120s)
  tab = open_studio()
  tab.click("2 mm")
  tab.click("Ink")
  tab.type("Pot 1", "#000000")
  tab.click("Carve")
  tab.click("Print all five guides")
  let_it_grow()
  expect tab.has_text(css(".leaf"), "a 2 mm gouge")
  expect tab.texts(css(".leaf .ink"))
    == ["1. Apricot", "2. Madder", "3. Mulberry", "4. Indigo", "5. Lamp black mix #000000"]
}

test "the cover says to round off narrow points, and to check a link that has been typed" {
  set_time_limit(120s)
  tab = open_studio()
  tab.click("Carve")
  tab.click("Print all five guides")
  cover = tab.texts(css(".leaf"))[0]
  expect cover.contains("Where a corner or a point is too narrow for the gouge, round it off.")
  expect cover.contains("type this link, and then compare the picture with this one")
}

test "the cover's link is to the design that's printed, even if that has changed since it was opened" {
  set_time_limit(120s)
  printed = old_links.code(:wind)
  tab = open_studio("/?print={printed.replace("medium", "broad")}")
  tab.click("1.5 mm")
  tab.click("Carve")
  tab.click("Print all five guides")
  let_it_grow()
  expect tab.texts(css(".foot small")) is [link]
    and link.starts_with("http")
    and link.ends_with("/?print={printed}")
}

test "an earlier landscape can't be printed while a new one is growing" {
  set_time_limit(120s)
  tab = open_studio()
  tab.click("Carve")
  tab.click("Regrow")
  tab.click("Print all five guides")
  expect tab.count(css(".leaf")) == 0 and tab.is_disabled("Print the sheets")
  let_it_grow()
  expect tab.count(css(".leaf")) == 6 and tab.is_enabled("Print the sheets")
}

test "the browser's own Print gives guides at the block's size from the Carve step" {
  set_time_limit(120s)
  tab = open_studio()
  tab.click("Carve")
  tab.set_printing(true)
  widths = tab.bounding_boxes(css("canvas[aria-label*='carving guide']")).map(box => box.width)
  expect widths.map(width => (width * 25.4 / 96.0).round()) == [200.0].repeat(5)
}

// The words that the browser's own Print puts on paper, and its count of pictures.
fn printout(tab: BrowserTab) -> (Text, Int) {
  tab.set_printing(true)
  shown = (tab.texts(css("body")).join(""), tab.texts(css("canvas")).size)
  tab.set_printing(false)
  shown
}

test "whatever is on show, the browser's Print gives just the six sheets, and keeps their design" {
  set_time_limit(240s)
  tab = open_studio("/?print={link_a}")
  by_step = ["Compose", "Watch it print", "Ink", "Carve", "Copy a link"].map(button => {
    tab.click(button)
    printout(tab)
  })

  expect kept_codes(tab) == [link_a]
  tab.click("Print all five guides")
  sheets = (tab.texts(css(".leaf")).join(" "), 11)
  expect by_step == [sheets].repeat(5) and printout(tab) == sheets
}

test "the browser's Print follows each change to the design" {
  set_time_limit(120s)
  tab = open_studio("/?print={link_a}")
  _ = printout(tab)
  tab.click("2 mm")
  let_it_grow()
  changed = link_a.replace("widest", "broad")
  expect printout(tab).0.contains(changed) and kept_codes(tab) == [changed, link_a]
}

test "while the landscape is a draft or growing, the browser's Print says to wait, and keeps nothing" {
  set_time_limit(120s)
  waiting = ("Wait until the landscape has finished growing, and then print again.", 0)
  tab = open_tab("/")
  expect printout(tab) == waiting
  let_it_grow()

  hold_dial(tab, :mist)
  let_it_grow()
  expect printout(tab) == waiting
  tab.pointer_up()
  let_it_grow()

  // A preview that's still open when the landscape is ready mustn't show what wasn't kept.
  tab.click("Regrow")
  tab.set_printing(true)
  let_it_grow()
  expect tab.texts(css("body")) == [waiting.0]
  tab.set_printing(false)
  expect kept_codes(tab) == []
}

test "the sheets are printed even if they can't be kept, and the warnings stay off the paper" {
  set_time_limit(120s)
  tab = open_studio()
  tab.set_storage_full(true)
  tab.click("2 mm")
  let_it_grow()
  (words, picture_count) = printout(tab)
  expect tab.has_text(css(".toast"), "This design wasn't kept") and picture_count == 11
  tab.click("Carve")
  tab.click("Print all five guides")
  expect words == tab.texts(css(".leaf")).join(" ")
}
