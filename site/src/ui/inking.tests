import test_tabs { css }
import ../visits { color_at, glance, open_studio }

with test_tabs

test "a dark ink in the first pot is printed last, and the others move up" {
  tab = open_studio()
  before = glance(tab)
  tab.click("Ink")
  tab.type("Pot 1", "#000000")
  expect tab.texts(css(".order li")) == [
    "1 Apricot lightness 72",
    "2 Madder lightness 51",
    "3 Mulberry lightness 32",
    "4 Indigo lightness 15",
    "5 Lamp black mix #000000 lightness 0",
  ]

  old_colors = ["faf3e0", "f4d58d", "eba05f", "c4574a", "6b3a5b", "1f2440"]
  new_colors = ["faf3e0", "eba05f", "c4574a", "6b3a5b", "1f2440", "000000"]
  expect glance(tab).map(color => new_colors.find(color))
    == before.map(color => old_colors.find(color))
  expect before.all(color => old_colors.has(color)) and tab.value("Pot 1") == "#000000"
}

test "two mixed grays have different names, and white is called White" {
  set_time_limit(120s)
  tab = open_studio(
    "/?print=3-1-1-2_66-80-40-45-50-60-70-55-65-50-70-30-60-0-55_rings_fine_ffffff-bbbbbb-999999-4a4e57-16181f_buff"
  )
  tab.click("Ink")
  expect tab.texts(css(".order li > span:not(.swatch)"))
    == ["White", "Ash gray mix #bbbbbb", "Ash gray mix #999999", "Slate", "Lamp black"]
  tab.click("Stage 3: Ash gray mix #999999")
  expect tab.has_text(css(".instructions"), "Those places will stay Ash gray mix #bbbbbb.")
  expect tab.has_text(css(".instructions"), "Roll Ash gray mix #999999 over")
}

test "a set fills every pot, and Undo brings back an ink that it replaced" {
  tab = open_studio()
  tab.click("Ink")
  tab.type("Pot 2", "#123456")
  tab.click("Glacier")
  expect tab.value("Pot 2") == "#8dbcc6" and tab.attribute("Glacier", "aria-pressed") == "true"
  tab.click("Undo")
  expect tab.value("Pot 2") == "#123456"
}

test "the paper shows through the sun, and inks that won't stand out get a warning" {
  tab = open_studio()
  tab.click("Ink")
  expect tab.count(css(".warnings p")) == 0
  tab.click("Buff")
  tab.type("Pot 1", "#ffffff")
  tab.type("Pot 4", "#c4574a")
  expect color_at(tab, 126.0, 24.0) == "f2e3c0"
  expect tab.texts(css(".warnings p")).map(text => "{text.cut(',').0}")
    == ["Ink 1 is about as light as the paper", "Inks 3 and 4 are almost equally light"]
}

test "two inks that are equally light are printed in the order of their pots, with a warning" {
  tab = open_studio()
  tab.click("Ink")
  for (first, second) in [("3d8a29", "9856eb"), ("9856eb", "3d8a29")] {
    tab.type("Pot 1", "#{first}")
    tab.type("Pot 3", "#{second}")

    // The sky here takes the second ink, and the hill takes the third.
    expect [color_at(tab, 60.0, 12.0), color_at(tab, 112.0, 71.0)] == [first, second]
    expect tab.texts(css(".warnings p"))
      == ["Inks 2 and 3 are almost equally light, so their shapes may run together."]
  }
}
