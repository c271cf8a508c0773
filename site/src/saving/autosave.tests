import test_tabs { BrowserTab }
import ../visits {
  border_shown, kept_codes, open_kept, open_studio, saved_fingerprint, set_border, with_border,
}

with test_tabs

test "looking at a link doesn't replace the saved design, even after a Redo that does nothing" {
  tab = open_studio()
  tab.press_in("Bank", "end")
  tab.visit("/?print={Design {}.code()}")
  expect tab.value("Bank") == "55"
  tab.press("ctrl+shift+z")
  tab.visit("/")
  expect tab.value("Bank") == "100"
}

// Her own design has a 7 mm border, and her friend's a 2 mm one.
fn glance_at_her_own_from_a_link() -> BrowserTab {
  closed = open_studio()
  set_border(closed, "7")
  closed.close()
  tab = open_studio("/?print={with_border(2)}")
  tab.click("Undo")
  expect border_shown(tab) == "7"
  tab.click("Redo")
  expect border_shown(tab) == "2"
  tab
}

test "her design is kept when she changes a friend's, even after a glance back at it" {
  set_time_limit(240s)
  tab = glance_at_her_own_from_a_link()
  tab.click("Regrow")
  tab.reload()
  expect kept_codes(tab) == [with_border(7)]
  open_kept(tab, 1)
  expect saved_fingerprint(tab)
    == saved_fingerprint(open_studio("/?print={with_border(7)}", browser: "friend"))
}

test "her design is still the saved one after Undo and Redo on a link" {
  set_time_limit(120s)
  glance_at_her_own_from_a_link().close()
  tab = open_studio()
  expect border_shown(tab) == "7" and kept_codes(tab) == []
}

test "another tab's design is still the saved one after a glance at it" {
  set_time_limit(120s)
  tab = open_studio()
  set_border(tab, "7")
  other = open_studio()
  set_border(other, "3")
  other.close()
  tab.reload()
  tab.click("Undo")
  expect border_shown(tab) == "3"
  tab.click("Redo")
  tab.reload()
  expect border_shown(tab) == "7" and border_shown(open_studio()) == "3"
}

test "ordinary edits keep nothing, undone or not, and nor does going back from a link" {
  set_time_limit(120s)
  tab = open_studio()
  set_border(tab, "4")
  set_border(tab, "5")
  for button in ["Undo", "Undo", "Redo", "Redo", "Regrow"] { tab.click(button) }
  tab.reload()
  expect kept_codes(tab) == []
  tab.visit("/?print={with_border(2)}")
  tab.click("Undo")
  tab.reload()
  expect kept_codes(tab) == [] and border_shown(tab) == "5"
}
