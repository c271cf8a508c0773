import random
import test_tabs { BrowserTab, css }
import ./design { Design }
import ./old_links
import ./visits { kept_codes, let_it_grow, link_a, open_kept, open_studio }

with test_tabs

// The first design, with its Bank dial at this setting.
fn with_bank(bank: Int) -> Text { Design {}.code().replace("-55_", "-{bank}_") }

fn save_guide(tab: BrowserTab) {
  tab.click("Carve")
  let_it_grow()
  tab.click("Save this guide")
  let_it_grow()
}

fn print_sheets(tab: BrowserTab) {
  tab.click("Carve")
  let_it_grow()
  tab.click("Print all five guides")
  tab.click("Print the sheets")
  tab.click("Close")
}

test "her own design is kept when she changes a friend's, and Undo takes back opening it" {
  set_time_limit(120s)
  tab = open_studio()
  tab.type("Bank", "20")
  tab.visit("/?print={link_a}")
  expect kept_codes(tab) == []

  // This is one cloud, which is the dial's first stop.
  tab.type("Clouds", "10")
  tab.reload()
  expect kept_codes(tab) == [with_bank(20)]
  open_kept(tab, 1)
  expect (tab.value("Bank"), tab.value("Clouds")) == ("20", "40")
  tab.click("Undo")
  expect tab.value("Bank") == "100" and tab.texts(css("[data-dial=clouds] text")) == ["1"]
}

test "a design whose guides were saved outlasts Regrow and its tab, and the latest kept is first" {
  set_time_limit(240s)
  closed = open_studio()
  save_guide(closed)
  closed.click("Next stage")
  save_guide(closed)
  closed.click("Regrow")
  closed.close()

  tab = open_studio()
  older = old_links.code(:first)
  expect kept_codes(tab) == [older]
  tab.click("Surprise me")
  save_guide(tab)
  [newer, second] = kept_codes(tab) else panic("there are two")
  expect second == older and tab.stored(:local, "design") == "\"{newer}\""

  open_kept(tab, 2)
  expect kept_codes(tab) == [newer, older]
  print_sheets(tab)
  expect kept_codes(tab) == [older, newer]
  expect old_links.saved_fingerprint(tab) == old_links.first_fingerprint(:first)
}

// The ticket's rules, for designs that are each known by their Bank dial.
type Model { saved: Int? = none, kept: List<Int> = [] }

fn Model.keep(edit self, bank: Int) { @kept = [bank] + @kept.filter(other => other != bank) }

fn Model.change(edit self, from: Int, to: Int) {
  if from == to { return }
  if @saved is some(saved) and saved != from and saved != to { @keep(saved) }
  @saved = to
}

type Deed = turn | turn_and_undo | follow_link | reload | new_tab | save | print | open | remove
type OpenTab { tab: BrowserTab, bank: Int }

fn OpenTab.turn(edit self, to: Int, edit model: Model) {
  @tab.click("Compose")
  @tab.type("Bank", "{to}")
  model.change(@bank, to)
  @bank = to
}

// `number` picks a setting or a print. There are few settings, so that the same designs come back.
fn OpenTab.do(edit self, deed: Deed, number: Size, edit model: Model) {
  bank = number % 5
  match deed {
    :turn => @turn(bank, edit model)
    :turn_and_undo => {
      before = @bank
      @turn(before + 1, edit model)
      @tab.click("Undo")
      model.change(@bank, before)
      @bank = before
    }
    :follow_link => {
      @tab.visit("/?print={with_bank(bank)}")
      @bank = bank
    }
    :reload => @tab.reload()
    :new_tab => {
      @tab.close()
      self = OpenTab { tab: open_studio(), bank: model.saved else 55 }
    }
    :save | :print => {
      if deed == :save { save_guide(@tab) } else { print_sheets(@tab) }
      model.keep(@bank)
    }
    :open => if not model.kept.is_empty() {
      index = number % model.kept.size
      opened = model.kept[index]
      open_kept(@tab, index + 1)
      model.change(@bank, opened)
      @bank = opened
    }
    :remove => if not model.kept.is_empty() {
      index = number % model.kept.size
      @tab.click("Kept prints")
      @tab.click("Remove print {index + 1}")
      @tab.click("Remove")
      @tab.click("Close")
      _ = model.kept.remove(index)
    }
  }
}

test "whatever is done in two tabs, both list just the prints that should be kept, latest first" {
  set_time_limit(300s)
  var rng = random.new(each(0..3)), model = Model {}
  var tabs = List.filled_by(2, _ => OpenTab { tab: open_studio(), bank: 55 })
  var deeds = Deed.all.list() + [:turn, :turn, :turn, :open, :save]
  rng.shuffle(edit deeds)
  for deed in deeds {
    edit used = tabs[rng.below(tabs.size)]
    used.do(deed, rng.below(60), edit model)
    used.tab.click("Compose")
    expect used.tab.value("Bank") == "{used.bank}"
    for it in tabs { expect kept_codes(it.tab) == model.kept.map(with_bank) }
  }
}
