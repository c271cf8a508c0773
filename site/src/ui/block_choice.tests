import test_tabs { BrowserTab, css }
import ../old_links
import ../visits {
  border_field, copied_query, enter, kept_codes, let_it_grow, open_kept, open_studio, pixels,
  saved_by, saved_fingerprint,
}

with test_tabs

const width_field = "Width of the block, in millimeters"
const height_field = "Height of the block, in millimeters"

// What the fields say, which the caption has to say too.
fn size(tab: BrowserTab) -> Text {
  tab.click("Compose")
  let_it_grow()
  shown = "{tab.value(width_field)} × {tab.value(height_field)}"
  expect tab.is_visible("The finished print, {shown} mm")
  shown
}

// The guide's and the print's, in pixels. Each has to record six to the millimeter.
fn saved_sizes(tab: BrowserTab) -> List<(Int, Int)> {
  tab.click("Carve")
  let_it_grow()
  guide = saved_by(tab, "Save this guide", "stage-1-mirrored-guide.png")
  print = saved_by(tab, "Save the print", "finished-print.png")
  [(guide.width, guide.height), (print.width, print.height)]
}

test "a size is picked and turned, and Undo goes back to the first link and its guides" {
  set_time_limit(240s)
  tab = open_studio()
  tab.type("Common sizes", "150 × 100 mm")
  expect size(tab) == "150 × 100" and saved_sizes(tab) == [(900, 600), (900, 600)]
  tab.click("Compose")
  tab.click("Turn the block")
  expect size(tab) == "100 × 150" and tab.value("Common sizes") == ""
  expect saved_sizes(tab) == [(600, 900), (600, 900)]

  // The darkest ink is all along the foot, and nowhere along the top.
  print = pixels(saved_by(tab, "Save the print", "finished-print.png"))
  expect not print[..600].has(0x1f2440ff) and print[899 * 600..].count(it => it == 0x1f2440ff) > 450

  tab.click("Undo")
  expect size(tab) == "150 × 100"
  tab.click("Undo")
  expect size(tab) == "200 × 150" and tab.is_disabled("Undo")
  expect copied_query(tab) == "print={old_links.code(:first)}"
  expect saved_fingerprint(tab) == old_links.first_fingerprint(:first)
}

test "each common size is the block that its name says" {
  set_time_limit(120s)
  tab = open_studio()
  for (name, expected) in [
    ("A5 (210 × 148 mm)", "210 × 148"),
    ("A4 (297 × 210 mm)", "297 × 210"),
    ("6 × 4 in (152 × 102 mm)", "152 × 102"),
    ("10 × 8 in (254 × 203 mm)", "254 × 203"),
    ("200 × 150 mm", "200 × 150"),
  ] {
    tab.type("Common sizes", name)
    expect size(tab) == expected
  }
}

test "a side that isn't whole or in range is refused with the range, and leaves nothing to undo" {
  set_time_limit(120s)
  tab = open_studio()
  for (field, side) in [(width_field, "width"), (height_field, "height")] {
    for typed in ["74", "74", "321", "150.5", "abc", "", "-100", "1e2", "9".repeat(30)] {
      enter(tab, field, typed)
      expect tab.has_text(
        css(".toast"),
        "The block's {side} has to be in whole millimeters, from 75 to 320.",
      )
      tab.click("Dismiss")
      expect size(tab) == "200 × 150" and tab.is_disabled("Undo")
    }
  }
}

test "each typed side is one step for Undo, and Surprise me and Regrow keep the block" {
  set_time_limit(120s)
  tab = open_studio()
  tab.type(width_field, "75")
  expect tab.is_disabled("Undo")
  tab.press_in(width_field, "enter")
  enter(tab, height_field, "320")
  expect saved_sizes(tab) == [(450, 1920), (450, 1920)]
  for button in ["Surprise me", "Regrow", "Undo", "Undo"] {
    tab.click(button)
    expect size(tab) == "75 × 320"
  }

  tab.click("Undo")
  expect size(tab) == "75 × 150"
  tab.click("Undo")
  expect size(tab) == "200 × 150" and tab.is_disabled("Undo")
}

test "leaving a field counts what's typed, before the button that it's left for" {
  set_time_limit(120s)
  tab = open_studio()
  tab.type(width_field, " 90 ")
  tab.click("Turn the block")
  expect size(tab) == "150 × 90"
  tab.type(height_field, "400")
  tab.click("Carve")
  expect tab.has_text(css(".toast"), "from 75 to 320") and size(tab) == "150 × 90"
}

test "one landscape on two blocks is two kept prints, and the block outlasts a reload" {
  set_time_limit(240s)
  tab = open_studio()
  _ = saved_sizes(tab)
  tab.click("Compose")
  tab.type("Common sizes", "6 × 4 in (152 × 102 mm)")
  _ = saved_sizes(tab)
  expect kept_codes(tab) == ["152x102_{old_links.code(:first)}", "{old_links.code(:first)}"]

  tab.reload()
  expect size(tab) == "152 × 102" and size(open_studio()) == "152 × 102"
  open_kept(tab, 2)
  expect saved_fingerprint(tab) == old_links.first_fingerprint(:first)
  tab.click("Undo")
  expect size(tab) == "152 × 102"
}

test "a link gives a friend the same block and the same guides" {
  set_time_limit(240s)
  tab = open_studio()
  enter(tab, width_field, "100")
  enter(tab, height_field, "300")
  friend = open_studio("/?{copied_query(tab)}", browser: "friend")
  expect size(friend) == "100 × 300" and saved_fingerprint(friend) == saved_fingerprint(tab)
}

test "the block's and the border's fields read a number alike, and each is a step of its own" {
  set_time_limit(120s)
  tab = open_studio()
  enter(tab, border_field, " 04 ")
  enter(tab, width_field, "0120")
  expect (tab.value(border_field), tab.value(width_field)) == ("4", "120")
  expect tab.count(css(".toast")) == 0

  for (field, typed, warning) in [
    (border_field, "+5", "The border has to be in whole millimeters, from 0 to 10."),
    (border_field, "5 mm", "The border has to be in whole millimeters, from 0 to 10."),
    (width_field, "+130", "The block's width has to be in whole millimeters, from 75 to 320."),
    (width_field, "130 mm", "The block's width has to be in whole millimeters, from 75 to 320."),
  ] {
    enter(tab, field, typed)
    expect tab.has_text(css(".toast"), warning)
    tab.click("Dismiss")
    expect (tab.value(border_field), tab.value(width_field)) == ("4", "120")
  }

  tab.type(border_field, "6")
  tab.click("Turn the block")
  expect size(tab) == "150 × 120" and tab.value(border_field) == "6"
  tab.click("Undo")
  expect size(tab) == "120 × 150" and tab.value(border_field) == "6"
}
