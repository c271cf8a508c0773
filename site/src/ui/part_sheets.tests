import test_tabs { BrowserTab, css }
import ../old_links
import ../visits { let_it_grow, open_on, open_studio }

with test_tabs

// The sizes on paper, in millimeters.
fn sizes(tab: BrowserTab, selector: Str) -> List<Text> {
  tab.bounding_boxes(css(selector))
    .map(box => [box.width, box.height].map(it => (it * 25.4 / 96.0).to_fixed(2)).join(" by "))
}

// The words on each sheet that the browser prints.
fn sheets_for(block: Block) -> List<Text> {
  tab = open_on(block)
  tab.set_printing(true)
  tab.texts(css(".leaf"))
}

test "a small block's guides are whole and at its own size, which the cover gives" {
  set_time_limit(120s)
  (width, height) = each((150, 100), (155, 210))
  tab = open_on(Block { width, height })
  tab.click("Carve")
  expect tab.is_visible("6 sheets for A4 or Letter.")
  tab.set_printing(true)
  expect tab.count(css(".leaf")) == 6
  expect sizes(tab, "[data-stage] > canvas") == ["{width}.00 by {height}.00"].repeat(5)
  cover = tab.texts(css(".cover"))[0]
  expect cover.contains("A {width} × {height} mm block") and not cover.contains("Joining")
}

test "on A4, each stage has its instructions and a map, and then two parts, by either route" {
  set_time_limit(240s)
  tab = open_on(Block { width: 297, height: 210 })
  tab.click("Carve")
  expect tab.is_visible("16 sheets for A4 or Letter.")
  tab.click("Print all five guides")
  expect tab.has_text(css(".toolbar"), "16 sheets for A4 or Letter.")
  shown = tab.texts(css(".leaf"))
  tab.set_printing(true)
  expect tab.texts(css(".leaf")) == shown and shown.size == 16
  expect shown[0].contains("Each guide is in 2 parts")
    and shown[0].contains("so that the marks meet")
  for index, ink in ["Naples yellow", "Apricot", "Madder", "Mulberry", "Indigo"] {
    sheets = shown[1 + 3 * index..4 + 3 * index]
    expect sheets.all(sheet => sheet.starts_with("Stage {index + 1} of 5: {ink}"))
    expect sheets[0].contains("Not for tracing") and sheets[0].contains("Roll {ink} over")
    for part in 1..=2 {
      expect ["Part {part} of 2", "Top", "Check: 5 cm"].all(words => sheets[part].contains(words))
    }
  }

  pair: List<Text> = ["153.00 by 210.00", "154.00 by 210.00"]
  expect sizes(tab, ".part canvas") == pair.repeat(5)
}

test "a guide in one part follows its instructions, and there's nothing to join" {
  set_time_limit(240s)
  sheets = sheets_for(Block { width: 250, height: 170 })
  expect sheets.size == 11
  expect sheets[0].contains(
    "Each guide is in one part, on the sheet after its instructions, so there's nothing to join."
  )

  for stage in 0..5 {
    expect sheets[1 + 2 * stage].contains("The guide follows, in 1 part.")
    expect sheets[2 + 2 * stage].contains("Part 1 of 1")
  }
}

test "a guide in four parts has them in order, and the cover says to join them in pairs" {
  set_time_limit(240s)
  sheets = sheets_for(Block { width: 320, height: 320 })
  expect sheets.size == 26
  expect sheets[0].contains("Each guide is in 4 parts, which overlap.")
  expect sheets[0].contains(
    "Join Part 4 to Part 3 in the same way, and then the lower pair to the upper."
  )

  for stage in 0..5 {
    expect sheets[1 + 5 * stage].contains("The guide follows, in 4 parts.")
    for part in 1..=4 {
      expect sheets[1 + 5 * stage + part].contains("Part {part} of 4")
    }
  }
}

test "no mark or word lies over a part, and its check is 5 cm, even on the fullest sheets" {
  set_time_limit(240s)
  (width, height) = each((320, 250), (251, 251))
  tab = open_on(Block { width, height })
  tab.set_printing(true)
  others = tab.bounding_boxes(css(".mark, .top, .part header"))
  expect others.size == if height == 250 { 10 * 4 } else { 20 * 6 }
  for picture in tab.bounding_boxes(css(".part canvas")) {
    expect others.filter(box => box.overlaps(picture)) == []
  }

  for box in tab.bounding_boxes(css(".ruler")) {
    expect (max(box.width, box.height) * 25.4 / 96.0).is_near(50.0, 0.02)
  }
}

test "the parts fit a phone, and printing again follows a change of block" {
  set_time_limit(120s)
  tab = open_studio()
  tab.click("2 mm")
  tab.visit("/?print=75x320_{old_links.code(:first)}")
  let_it_grow()
  tab.resize(320, 568)
  tab.click("Carve")
  tab.click("Print all five guides")
  expect tab.count(css(".leaf")) == 16
  expect not tab.overflows_horizontally(css("html, dialog, .leaf"))
  tab.click("Print the sheets")
  tab.click("Close")
  tab.click("Undo")
  let_it_grow()
  tab.set_printing(true)
  expect tab.count(css(".leaf")) == 6 and tab.has_text(css(".cover"), "A 200 × 150 mm block")
}
