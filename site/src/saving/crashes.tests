// Acts out a crash of the browser. test/browser_crash.py has a real one.
import random
import test_tabs { BrowserTab, TabStorageArea, css, open_tab }
import ../visits { border_field, border_shown, enter, kept_codes, with_border }

with test_tabs

data Entry { area: TabStorageArea, key: Text, value: Text? }

fn entries(tab: BrowserTab, areas: [TabStorageArea]) -> List<Entry> {
  areas.flat_map(area => {
    tab.stored_keys(area).map(key => Entry { area, key, value: tab.stored(area, key) })
  })
}

type Reopening = new_tab | restored_tab | link

// The page opens with what was on disk. Only `:unsent` is brought up to date, a moment later.
fn reopen(how: Reopening, on_disk: [Entry], crashed: BrowserTab) -> BrowserTab {
  tab = open_tab("/", browser: "restarted")
  for entry in on_disk {
    tab.store(entry.area, entry.key, entry.value, is_heard: false)
  }

  if how != :restored_tab {
    for key in tab.stored_keys(:session) { tab.store(:session, key, none, is_heard: false) }
  }

  tab.visit(if how == :link { "/?print={with_border(10)}" } else { "/" })
  for entry in entries(crashed, [:unsent]) { tab.store(:unsent, entry.key, entry.value) }
  tab
}

test "whichever changes a crash takes, the page reopens with the last one, or offers it" {
  set_time_limit(120s)
  how = each(Reopening.new_tab, :restored_tab, :link)
  written_count = each(0..3)
  var rng = random.new(3 * Int(how) + written_count), on_disk = List<Entry>()
  crashed = open_tab("/")
  for count in 0..4 {
    if count == written_count { on_disk = entries(crashed, [:local, :unsent, :session]) }
    enter(crashed, border_field, "{2 * count + 1}")
    enter(crashed, border_field, "{2 * count + 2}")
    if rng.below(2) == 0 { crashed.click("Undo") }
  }

  latest = border_shown(crashed)
  tab = reopen(how, on_disk, crashed)
  expect border_shown(open_tab("/", browser: "restarted")) == latest
  if how != :new_tab { tab.click("Open it") }
  expect border_shown(tab) == latest
}

test "a recovered design that she doesn't open is kept when she edits the earlier one" {
  set_time_limit(120s)
  crashed = open_tab("/")
  enter(crashed, border_field, "4")
  on_disk = entries(crashed, [:local, :unsent, :session])
  enter(crashed, border_field, "7")
  tab = reopen(:restored_tab, on_disk, crashed)
  expect tab.has_text(css(".toast"), "A later design has been found") and border_shown(tab) == "4"
  tab.click("Dismiss")
  enter(tab, border_field, "5")
  expect kept_codes(tab) == [with_border(7)]
  expect border_shown(open_tab("/", browser: "restarted")) == "5"
}

test "another tab's save isn't taken for a recovery, even if only its backup is heard of" {
  (tab, other) = (open_tab("/"), open_tab("/", browser: "other"))
  enter(other, border_field, "7")
  for entry in entries(other, [:local, :unsent]) {
    tab.store(entry.area, entry.key, entry.value, is_heard: entry.area == :unsent)
  }

  expect border_shown(tab) == "0" and tab.count(css(".toast")) == 0
}

// That page wrote no turn and no backup, and one of its tabs may still be open.
test "a design that was saved by the page from before there were backups still opens" {
  tab = open_tab("/")
  if each(false, true) { enter(tab, border_field, "4") }
  tab.store(:local, "design", "\"{with_border(7)}\"")
  expect border_shown(open_tab("/")) == "7"
}
