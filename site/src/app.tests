import test_tabs { css }
import ./rules/block { extreme_blocks }
import ./visits { border_shown, open_on, open_studio, print_sheets }

with test_tabs

test "the example in README.md runs as it's shown" {
  set_time_limit(120s)
  tab = open_studio(
    "/?print=150x100_border4_3-1-1-2_66-80-40-45-50-60-70-55-65-50-70-30-60-0-55_rings_fine_f4d58d-eba05f-c4574a-6b3a5b-1f2440_cream"
  )

  expect tab.is_visible("The finished print, 150 × 100 mm") and border_shown(tab) == "4"
  print_sheets(tab)
  expect tab.has_text(css(".instructions"), "Cut away all that's striped, about 6% of the block")
  expect tab.has_text(css(".instructions"), "Roll Naples yellow over the 94% that's still raised.")
  tab.set_printing(true)
  expect tab.count(css(".leaf")) == 6
}

test "each step leads to the next, and each fits a phone" {
  set_time_limit(120s)
  tab = open_studio()
  tab.resize(360, 740)
  for next in ["Choose inks", "See the guides", "Print all five guides"] {
    expect not tab.overflows_horizontally(css("html"))
    tab.click(next)
  }

  expect not tab.overflows_horizontally(css("dialog"))
}

test "on a phone, the header's buttons are in one row, with their words whole" {
  tab = open_studio()
  for width in [320, 360, 390, 430, 520] {
    tab.resize(width, 800)
    buttons = tab.bounding_boxes(css(".masthead button"))
    expect buttons.size == 6
    expect buttons.all(box => box.y == buttons[0].y and box.width >= 24.0)
    expect not tab.overflows_horizontally(css("html, .masthead, .masthead button"))
  }
}

test "the picture, its stages and all the dials fit a laptop's window" {
  tab = open_studio()
  for step in ["Compose", "Carve"] {
    tab.click(step)
    for part in [".strip", ".controls"] {
      box = tab.bounding_box(css(part))
      expect box.y + box.height <= 800.0
    }
  }
}

test "on the extreme blocks, every picture has the block's shape, and the large one is all in view" {
  set_time_limit(240s)
  block = extreme_blocks[each(0..4)]
  tab = open_on(block)
  expect tab.is_visible("The finished print, {block.width} × {block.height} mm")
  for screen in ["Watch it print", "Stop", "Carve"] {
    tab.resize(1280, 800)
    tab.click(screen)
    for width in [1280, 390] {
      tab.resize(width, 800)
      expect not tab.overflows_horizontally(css("html"))
      for box in tab.bounding_boxes(css("canvas")) {
        expect (box.width / box.height * F64(block.height) / F64(block.width)).is_near(1.0, 0.01)
      }

      for box in tab.bounding_boxes(css(".easel canvas, .strip")) {
        expect box.y >= 0.0 and box.y + box.height <= 800.0 and max(box.width, box.height) > 300.0
      }
    }
  }
}

test "the longest names of inks are shown whole, on a phone and in a laptop's window" {
  set_time_limit(120s)
  tab = open_studio(
    "/?print=3-1-1-2_66-80-40-45-50-60-70-55-65-50-70-30-60-0-55_rings_fine_f4d588-f4d08d-dd4400-224a88-204080_cream"
  )

  strip = tab.bounding_box(css(".strip"))
  expect strip.y + strip.height <= 800.0
  tab.resize(320, 568)
  for screen in [
    "Watch it print",
    "Ink",
    "Stage 2: Naples yellow mix #f4d08d",
    "Print all five guides",
  ] {
    tab.click(screen)
    expect not tab.overflows_horizontally(
      css("html, figcaption, .strip span, .order li, .group > header, .instructions, dialog, .leaf")
    )
  }
}

test "the page survives someone who presses things at random" {
  set_time_limit(240s)
  tab = open_studio()
  tab.run_random_steps(25)
  expect tab.title() == "One Block, Five Inks"
}
