import random
import test_tabs { BrowserTab, css }
import ./borders { set_border }
import ./old_links { saved_fingerprint }
import ./visits {
  border_shown, glance, kept_codes, let_it_grow, open_kept, open_studio, with_border,
}

with test_tabs

test "a reload keeps the design, as Undo left it" {
  tab = open_studio()
  tab.press_in("Mist", "right")
  tab.click("3 mm")
  tab.click("Undo")
  tab.reload()
  expect tab.value("Mist") == "56" and tab.attribute("1 mm", "aria-pressed") == "true"
}

test "a link shows a friend the same print, and Undo gives her back her own" {
  set_time_limit(120s)
  tab = open_studio()
  tab.click("Surprise me")
  tab.click("Copy a link")
  let_it_grow()
  link = tab.copied() else ""

  friend = open_studio(browser: "friend")
  friend.press_in("Bank", "end")
  friend.visit("/?{link.cut('?').1 else ""}")
  let_it_grow()
  expect glance(friend) == glance(tab)
  friend.click("Undo")
  friend.reload()
  expect friend.value("Bank") == "100"
}

test "a broken link says so" {
  tab = open_studio("/?print=3-1-1")
  expect tab.has_text(css(".toast"), "That link is incomplete")
}

test "a link whose block is out of range, or that's cut short, says so and isn't opened" {
  code = "100x300_{old_links.code(:wind)}"
  broken = each(code.replace("x300", "x321"), code.replace("_buff", ""), "100x300", "")
  tab = open_studio("/?print={broken}")
  expect tab.has_text(css(".toast"), "That link is incomplete") and tab.value("Bank") == "55"
}

test "play in a second tab doesn't change the guide that someone is carving from" {
  set_time_limit(120s)
  tab = open_studio()
  tab.click("Stage 3: Madder")
  before = glance(tab)
  open_studio().click("Surprise me")
  let_it_grow()
  expect glance(tab) == before
}

test "looking at a link doesn't replace the saved design, even after a Redo that does nothing" {
  tab = open_studio()
  tab.press_in("Bank", "end")
  tab.visit("/?print={Design {}.code()}")
  expect tab.value("Bank") == "55"
  tab.press("ctrl+shift+z")
  tab.visit("/")
  expect tab.value("Bank") == "100"
}

test "a reload keeps this tab's design, though another tab has saved one since" {
  set_time_limit(120s)
  tab = open_studio()
  tab.press_in("Bank", "end")
  open_studio().press_in("Bank", "home")
  tab.reload()
  expect tab.value("Bank") == "100"

  // The other tab may have been closed, so its work is still within reach.
  expect tab.has_text(css(".toast"), "This tab has kept its own design.")
  tab.click("Undo")
  expect tab.value("Bank") == "0" and tab.is_disabled("Undo")
  tab.reload()
  expect tab.value("Bank") == "0" and tab.is_disabled("Undo") and tab.count(css(".toast")) == 0
}

test "a tab that has changed nothing keeps its design through a reload too" {
  set_time_limit(120s)
  tab = open_studio()
  open_studio().press_in("Bank", "home")
  tab.reload()
  expect tab.value("Bank") == "55"
}

// Each design here is known by its Bank dial, and every change gives that a new setting.
type OpenTab { tab: BrowserTab, bank: Int }

test "each tab keeps its design until it's changed there, and a new tab has the last one changed" {
  set_time_limit(240s)
  var rng = random.new(each(0..4)), last_changed = 55
  var tabs = List.filled_by(3, _ => OpenTab { tab: open_studio(), bank: last_changed })
  for new_bank in 0..16 {
    edit used = tabs[rng.below(tabs.size)]
    match rng.below(6) {
      0 | 1 => {
        used.tab.type("Bank", "{new_bank}")
        (used.bank, last_changed) = (new_bank, new_bank)
      }
      2 => {
        used.tab.close()
        used = OpenTab { tab: open_studio(), bank: last_changed }
      }
      3 => {
        used.tab.visit("/?print={Design {}.code().replace("-55_", "-{new_bank}_")}")
        used.bank = new_bank
      }
      else => used.tab.reload()
    }

    expect tabs.map(it => it.tab.value("Bank")) == tabs.map(it => "{it.bank}")
  }
}

// Her own design has a 7 mm border, and her friend's a 2 mm one.
fn glance_at_her_own_from_a_link() -> BrowserTab {
  closed = open_studio()
  set_border(closed, "7")
  closed.close()
  tab = open_studio("/?print={with_border(2)}")
  tab.click("Undo")
  expect border_shown(tab) == "7"
  tab.click("Redo")
  expect border_shown(tab) == "2"
  tab
}

test "her design is kept when she changes a friend's, even after a glance back at it" {
  set_time_limit(240s)
  tab = glance_at_her_own_from_a_link()
  tab.click("Regrow")
  tab.reload()
  expect kept_codes(tab) == [with_border(7)]
  open_kept(tab, 1)
  expect saved_fingerprint(tab)
    == saved_fingerprint(open_studio("/?print={with_border(7)}", browser: "friend"))
}

test "her design is still the saved one after Undo and Redo on a link" {
  set_time_limit(120s)
  glance_at_her_own_from_a_link().close()
  tab = open_studio()
  expect border_shown(tab) == "7" and kept_codes(tab) == []
}

test "another tab's design is still the saved one after a glance at it" {
  set_time_limit(120s)
  tab = open_studio()
  set_border(tab, "7")
  other = open_studio()
  set_border(other, "3")
  other.close()
  tab.reload()
  tab.click("Undo")
  expect border_shown(tab) == "3"
  tab.click("Redo")
  tab.reload()
  expect border_shown(tab) == "7" and border_shown(open_studio()) == "3"
}

test "ordinary edits keep nothing, undone or not, and nor does going back from a link" {
  set_time_limit(120s)
  tab = open_studio()
  set_border(tab, "4")
  set_border(tab, "5")
  for button in ["Undo", "Undo", "Redo", "Redo", "Regrow"] { tab.click(button) }
  tab.reload()
  expect kept_codes(tab) == []
  tab.visit("/?print={with_border(2)}")
  tab.click("Undo")
  tab.reload()
  expect kept_codes(tab) == [] and border_shown(tab) == "5"
}
