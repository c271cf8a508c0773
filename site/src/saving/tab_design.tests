import random
import test_tabs { BrowserTab, css }
import ../visits { glance, let_it_grow, open_studio }

with test_tabs

test "a reload keeps the design, as Undo left it" {
  tab = open_studio()
  tab.press_in("Mist", "right")
  tab.click("3 mm")
  tab.click("Undo")
  tab.reload()
  expect tab.value("Mist") == "56" and tab.attribute("1 mm", "aria-pressed") == "true"
}

test "play in a second tab doesn't change the guide that someone is carving from" {
  set_time_limit(120s)
  tab = open_studio()
  tab.click("Stage 3: Madder")
  before = glance(tab)
  open_studio().click("Surprise me")
  let_it_grow()
  expect glance(tab) == before
}

test "a reload keeps this tab's design, though another tab has saved one since" {
  set_time_limit(120s)
  tab = open_studio()
  tab.press_in("Bank", "end")
  open_studio().press_in("Bank", "home")
  tab.reload()
  expect tab.value("Bank") == "100"

  // The other tab may have been closed, so its work is still within reach.
  expect tab.has_text(css(".toast"), "This tab has kept its own design.")
  tab.click("Undo")
  expect tab.value("Bank") == "0" and tab.is_disabled("Undo")
  tab.reload()
  expect tab.value("Bank") == "0" and tab.is_disabled("Undo") and tab.count(css(".toast")) == 0
}

test "a tab that has changed nothing keeps its design through a reload too" {
  set_time_limit(120s)
  tab = open_studio()
  open_studio().press_in("Bank", "home")
  tab.reload()
  expect tab.value("Bank") == "55"
}

// Each design here is known by its Bank dial, and every change gives that a new setting.
type OpenTab { tab: BrowserTab, bank: Int }

test "each tab keeps its design until it's changed there, and a new tab has the last one changed" {
  set_time_limit(240s)
  var rng = random.new(each(0..4)), last_changed = 55
  var tabs = List.filled_by(3, _ => OpenTab { tab: open_studio(), bank: last_changed })
  for new_bank in 0..16 {
    edit used = tabs[rng.below(tabs.size)]
    match rng.below(6) {
      0 | 1 => {
        used.tab.type("Bank", "{new_bank}")
        (used.bank, last_changed) = (new_bank, new_bank)
      }
      2 => {
        used.tab.close()
        used = OpenTab { tab: open_studio(), bank: last_changed }
      }
      3 => {
        used.tab.visit("/?print={Design {}.code().replace("-55_", "-{new_bank}_")}")
        used.bank = new_bank
      }
      else => used.tab.reload()
    }

    expect tabs.map(it => it.tab.value("Bank")) == tabs.map(it => "{it.bank}")
  }
}
