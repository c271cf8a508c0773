import test_tabs { BrowserTab, css }
import ./design { Design }
import ./old_links
import ./visits { kept_codes, let_it_grow, link_a, open_kept, open_studio }

with test_tabs

// The first design, with its Bank dial at this setting.
fn with_bank(bank: Int) -> Text { Design {}.code().replace("-55_", "-{bank}_") }

fn save_guide(tab: BrowserTab) {
  tab.click("Carve")
  let_it_grow()
  tab.click("Save this guide")
  let_it_grow()
}

fn print_sheets(tab: BrowserTab) {
  tab.click("Carve")
  let_it_grow()
  tab.click("Print all five guides")
  tab.click("Print the sheets")
  tab.click("Close")
}

test "her own design is kept when she changes a friend's, and Undo takes back opening it" {
  set_time_limit(120s)
  tab = open_studio()
  tab.type("Bank", "20")
  tab.visit("/?print={link_a}")
  expect kept_codes(tab) == []

  // This is one cloud, which is the dial's first stop.
  tab.type("Clouds", "10")
  tab.reload()
  expect kept_codes(tab) == [with_bank(20)]
  open_kept(tab, 1)
  expect (tab.value("Bank"), tab.value("Clouds")) == ("20", "40")
  tab.click("Undo")
  expect tab.value("Bank") == "100" and tab.texts(css("[data-dial=clouds] text")) == ["1"]
}

test "a design whose guides were saved outlasts Regrow and its tab, and the latest kept is first" {
  set_time_limit(240s)
  closed = open_studio()
  save_guide(closed)
  closed.click("Next stage")
  save_guide(closed)
  closed.click("Regrow")
  closed.close()

  tab = open_studio()
  older = old_links.code(:first)
  expect kept_codes(tab) == [older]
  tab.click("Surprise me")
  save_guide(tab)
  [newer, second] = kept_codes(tab) else panic("there are two")
  expect second == older and tab.stored(:local, "design") == "\"{newer}\""

  open_kept(tab, 2)
  expect kept_codes(tab) == [newer, older]
  print_sheets(tab)
  expect kept_codes(tab) == [older, newer]
  expect old_links.saved_fingerprint(tab) == old_links.first_fingerprint(:first)
}
