// Acts out a crash of the browser. test/browser_crash.py has a real one.
import random
import test_tabs { BrowserTab, TabStorageArea, css, open_blank_tab, open_tab, wait }
import ./ui/block_choice { enter }
import ./visits { border_shown, with_border }

with test_tabs

data Entry { area: TabStorageArea, key: Text, value: Text? }

fn entries(tab: BrowserTab, areas: [TabStorageArea]) -> List<Entry> {
  areas.flat_map(area => {
    tab.stored_keys(area).map(key => Entry { area, key, value: tab.stored(area, key) })
  })
}

fn put_back(tab: BrowserTab, lost: [Entry]) {
  for entry in lost { tab.store(entry.area, entry.key, entry.value) }
}

fn set_border(tab: BrowserTab, border: Int) { enter(tab, "Border, in millimeters", "{border}") }

type Reopening = new_tab | restored_tab | link

// The page opens with what was on disk. Only `:unsent` is brought up to date, a moment later.
fn reopen(how: Reopening, on_disk: [Entry], crashed: BrowserTab) -> BrowserTab {
  unsent = entries(crashed, [:unsent])
  tab = open_blank_tab(browser: "restarted")
  put_back(tab, on_disk.filter(entry => entry.area != :session or how == :restored_tab))
  tab.visit(if how == :link { "/?print={with_border(10)}" } else { "/" })
  put_back(tab, unsent)
  tab
}

test "whichever changes a crash takes, the page reopens with the last one, or offers it" {
  set_time_limit(120s)
  how = each(Reopening.new_tab, :restored_tab, :link)
  written_count = each(0..3)
  var rng = random.new(3 * Int(how) + written_count), on_disk = List<Entry>()
  crashed = open_tab("/")
  for count in 0..4 {
    if count == written_count { on_disk = entries(crashed, [:local, :unsent, :session]) }
    set_border(crashed, 2 * count + 1)
    set_border(crashed, 2 * count + 2)
    if rng.below(2) == 0 { crashed.click("Undo") }
  }

  latest = border_shown(crashed)
  tab = reopen(how, on_disk, crashed)
  expect border_shown(open_tab("/", browser: "restarted")) == latest
  if how != :new_tab { tab.click("Open it") }
  expect border_shown(tab) == latest
}
