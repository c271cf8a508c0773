import random
import test_tabs { css }
import ../visits { glance, let_it_grow, open_studio, with_bank }
import ./open_tabs { Deed, OpenTab }

with test_tabs

test "a reload keeps the design, as Undo left it" {
  tab = open_studio()
  tab.press_in("Mist", "right")
  tab.click("3 mm")
  tab.click("Undo")
  tab.reload()
  expect tab.value("Mist") == "56" and tab.attribute("1 mm", "aria-pressed") == "true"
}

test "play in a second tab doesn't change the guide that someone is carving from" {
  set_time_limit(120s)
  tab = open_studio()
  tab.click("Stage 3: Madder")
  before = glance(tab)
  open_studio().click("Surprise me")
  let_it_grow()
  expect glance(tab) == before
}

test "a reload keeps this tab's design, though another tab has saved one since" {
  set_time_limit(120s)
  tab = open_studio()
  tab.press_in("Bank", "end")
  open_studio().press_in("Bank", "home")
  tab.reload()
  expect tab.value("Bank") == "100"

  // The other tab may have been closed, so its work is still within reach.
  expect tab.has_text(css(".toast"), "This tab has kept its own design.")
  tab.click("Undo")
  expect tab.value("Bank") == "0" and tab.is_disabled("Undo")
  tab.reload()
  expect tab.value("Bank") == "0" and tab.is_disabled("Undo") and tab.count(css(".toast")) == 0
}

test "a tab that has changed nothing keeps its design through a reload too" {
  set_time_limit(120s)
  tab = open_studio()
  open_studio().press_in("Bank", "home")
  tab.reload()
  expect tab.value("Bank") == "55"
}

test "each tab keeps its design until it's changed there, and a new tab has the last one changed" {
  set_time_limit(240s)
  var rng = random.new(each(0..4)), last_changed = with_bank(55)
  var tabs = List.filled_by(3, _ => OpenTab()), expected = [last_changed].repeat(3)

  // Every change and every link has a new setting, so no design can be taken for another.
  for bank in 0..16 {
    deeds: List<Deed> = [
      :turn_bank(bank),
      :turn_bank(bank),
      :new_tab,
      :follow_link(with_bank(bank)),
      :reload,
      :reload,
    ]

    (used, deed) = (rng.below(tabs.size), deeds[rng.below(deeds.size)])
    tabs[used].do(deed)
    match deed {
      :turn_bank(_) => (expected[used], last_changed) = (with_bank(bank), with_bank(bank))
      :follow_link(code) => expected[used] = code
      :new_tab => expected[used] = last_changed
      else => {}
    }

    expect tabs.map(it => it.shown()) == expected
  }
}
