import random
import test_tabs { BrowserTab, css, open_blank_tab, wait }
import ../old_links
import ../visits {
  border_shown, color_at, copied_query, kept_codes, let_it_grow, link_a, listed_codes, open_kept,
  open_studio, print_sheets, remove_kept, save_guide, saved_fingerprint, set_border, store_print,
  with_bank, with_border,
}
import ./open_tabs { Deed, OpenTab }

with test_tabs

test "her own design is kept when she changes a friend's, and Undo takes back opening it" {
  set_time_limit(120s)
  tab = open_studio()
  tab.type("Bank", "20")
  tab.visit("/?print={link_a}")
  expect kept_codes(tab) == []

  // This is one cloud, which is the dial's first stop.
  tab.type("Clouds", "10")
  tab.reload()
  expect kept_codes(tab) == [with_bank(20)]
  open_kept(tab, 1)
  expect (tab.value("Bank"), tab.value("Clouds")) == ("20", "40")
  tab.click("Undo")
  expect tab.value("Bank") == "100" and tab.texts(css("[data-dial=clouds] text")) == ["1"]
}

test "a design whose guides were saved outlasts Regrow and its tab, and the latest kept is first" {
  set_time_limit(240s)
  closed = open_studio()
  save_guide(closed)
  closed.click("Next stage")
  save_guide(closed)
  closed.click("Regrow")
  closed.close()

  tab = open_studio()
  older = old_links.code(:first)
  expect kept_codes(tab) == [older]
  tab.click("Surprise me")
  save_guide(tab)
  [newer, second] = kept_codes(tab) else panic("there are two")
  expect second == older and tab.stored(:local, "design") == "\"{newer}\""

  open_kept(tab, 2)
  expect kept_codes(tab) == [newer, older]
  print_sheets(tab)
  expect kept_codes(tab) == [older, newer]
  expect saved_fingerprint(tab) == old_links.first_fingerprint(:first)
}

// The first design is kept, and she has gone on to give it a 9 mm border.
fn open_with_work_in_hand() -> BrowserTab {
  tab = open_studio()
  save_guide(tab)
  set_border(tab, "9")
  tab
}

test "opening a print keeps the design that it replaces, and browsing changes no place or day" {
  set_time_limit(240s)
  tab = open_with_work_in_hand()
  tab.click("Kept prints")
  expect tab.has_text(css("dialog"), "keeps your latest design if you open one of these prints")
  tab.click("Open print 1")
  tab.reload()
  expect border_shown(tab) == "0" and kept_codes(tab) == [9, 0].map(with_border)

  store_print(tab, with_border(9), 2, "2027-02-02T12:00:00Z")
  store_print(tab, with_border(0), 1, "2027-02-01T12:00:00Z")
  for (place, border) in [(1, "9"), (2, "0")] {
    open_kept(tab, place)
    expect border_shown(tab) == border and border_shown(open_studio()) == border
    tab.click("Kept prints")
    expect listed_codes(tab) == [9, 0].map(with_border)
    expect tab.texts(css(".kept-print b")) == ["Feb 2, 2027", "Feb 1, 2027"]
    tab.click("Close")
  }
}

test "undoing the opening of a print that she has removed doesn't bring it back, then or later" {
  set_time_limit(240s)
  tab = open_with_work_in_hand()
  open_kept(tab, 1)
  remove_kept(tab, 2)
  tab.click("Undo")
  expect border_shown(tab) == "9" and kept_codes(tab) == [with_border(9)]
  expect border_shown(open_studio()) == "9"
  tab.click("Regrow")
  expect kept_codes(tab) == [with_border(9)]
}

test "undoing an opening leaves another tab's work saved, even if that's the same as the print" {
  set_time_limit(240s)
  last_border = each("3", "0")
  tab = open_with_work_in_hand()
  open_kept(tab, 1)
  remove_kept(tab, 2)
  other = open_studio()
  set_border(other, "5")
  set_border(other, last_border)
  other.close()
  tab.click("Undo")
  expect border_shown(tab) == "9" and kept_codes(tab) == [with_border(9)]
  expect border_shown(open_studio()) == last_border
}

test "if opening a print can't keep the saved design, she's told, and it stays saved" {
  set_time_limit(120s)
  tab = open_with_work_in_hand()
  tab.set_storage_full(true)
  open_kept(tab, 1)
  expect tab.has_text(css(".toast"), "Your earlier design wasn't kept") and border_shown(tab) == "0"
  tab.click("Copy its link")
  let_it_grow()
  expect tab.copied() is some(link) and link.ends_with("/?print={with_border(9)}")
  expect border_shown(open_studio()) == "9"
}

test "opening the print that's on show changes nothing, so her own design is still the saved one" {
  set_time_limit(240s)
  set_border(open_studio(), "7")
  tab = open_studio("/?print={with_border(2)}")
  print_sheets(tab)
  open_kept(tab, 1)
  expect tab.count(css("dialog")) == 0 and border_shown(tab) == "2"
  expect kept_codes(tab) == [with_border(2)]
  tab.click("Undo")
  expect border_shown(tab) == "7" and tab.is_disabled("Undo")
  tab.click("Redo")
  expect border_shown(open_studio()) == "7"
}

// What each tab should show, and what should be saved and kept, by the rules in README.md.
type Model { shown: List<Text>, before_turn: Text = "", saved: Text? = none, kept: List<Text> = [] }

fn Model.keep(edit self, code: Str) { @kept = [code] + @kept.filter(other => other != code) }

fn Model.change(edit self, used: Int, to: Str) {
  from = replace(edit @shown[used], to)
  if from == to { return }
  if @saved is some(saved) and saved != from and saved != to { @keep(saved) }
  @saved = to
}

fn Model.open(edit self, used: Int, to: Str) {
  from = replace(edit @shown[used], to)
  if from == to { return }
  if @saved is some(saved) and not @kept.has(saved) { @keep(saved) }
  @saved = to
}

// `used` is the number of the tab that it's done in.
fn Model.do(edit self, used: Int, deed: Deed) {
  match deed {
    :turn_bank(bank) => {
      @before_turn = @shown[used]
      @change(used, with_bank(bank))
    }
    :undo => @change(used, @before_turn)
    :follow_link(code) => @shown[used] = code
    :reload => {}
    :new_tab => @shown[used] = @saved else with_bank(55)
    :save_guide | :print_sheets => @keep(@shown[used])
    :open_print(code) => @open(used, code)
    :remove_print(code) => @kept.retain(other => other != code)
    :enter_border(_) | :redo => panic("no errand has this deed")
  }
}

type Errand = turn | turn_and_undo | follow_link | reload | new_tab | save | print | open | remove

// `number` picks a setting or a print. There are few settings, so that the same designs come back.
fn Errand.deeds(self, number: Size, shown: Str, listed: [Text]) -> List<Deed> {
  if listed.is_empty() and self is :open | :remove { return [] }
  on_show = design.from_code(shown) else panic("the model has whole codes")
  match self {
    :turn => [:turn_bank(number % 5)]
    :turn_and_undo => [:turn_bank(on_show.scene.woods.bank + 1), :undo]
    :follow_link => [:follow_link(with_bank(number % 5))]
    :reload => [:reload]
    :new_tab => [:new_tab]
    :save => [:save_guide]
    :print => [:print_sheets]
    :open => [:open_print(listed[number % listed.size])]
    :remove => [:remove_print(listed[number % listed.size])]
  }
}

test "whatever is done in two tabs, both list just the prints that should be kept, latest first" {
  set_time_limit(300s)
  var rng = random.new(each(0..3)), model = Model { shown: [with_bank(55)].repeat(2) }
  var tabs = List.filled_by(2, _ => OpenTab())
  var errands = Errand.all.list() + [:turn, :turn, :turn, :open, :save]
  rng.shuffle(edit errands)
  for errand in errands {
    used = rng.below(tabs.size)
    for deed in errand.deeds(rng.below(60), model.shown[used], model.kept) {
      tabs[used].do(deed)
      model.do(used, deed)
    }

    expect tabs.map(it => it.shown()) == model.shown
    for it in tabs { expect kept_codes(it.tab) == model.kept }
  }
}

test "a design that another tab replaces is listed in both, until it's removed" {
  set_time_limit(120s)
  (first, second) = (open_studio(), open_studio())
  first.type("Bank", "100")
  first.click("Kept prints")
  expect first.is_visible("Nothing is kept yet.")
  second.type("Bank", "0")
  let_it_grow()
  expect listed_codes(first) == [with_bank(100)] and kept_codes(second) == [with_bank(100)]
  second.type("Bank", "5")
  expect kept_codes(second) == [with_bank(100)]

  second.click("Kept prints")
  second.click("Remove print 1")
  second.click("Cancel")
  expect listed_codes(second) == [with_bank(100)]
  second.click("Remove print 1")
  second.click("Remove")
  let_it_grow()
  expect listed_codes(second) == [] and listed_codes(first) == []
  second.click("Close")
  save_guide(second)
  first.reload()
  expect kept_codes(first) == [with_bank(5)]
}

test "going back from a link, saving the print and looking at the sheets keep nothing" {
  set_time_limit(120s)
  tab = open_studio()
  tab.type("Bank", "20")
  tab.visit("/?print={link_a}")
  tab.click("Undo")
  tab.click("Carve")
  let_it_grow()
  tab.click("Save the print")
  tab.click("Print all five guides")
  tab.click("Close")
  expect kept_codes(tab) == []
}

test "a tab that has slept through the others' work loses none of it" {
  tab = open_studio()
  tab.store(:local, "design", "\"{with_bank(1)}\"", is_heard: false)
  store_print(tab, with_bank(2), 7, "2027-02-01T12:00:00Z")
  expect kept_codes(tab) == [with_bank(2)]
  store_print(tab, with_bank(3), 8, "2027-02-01T12:00:00Z")
  tab.type("Bank", "4")
  expect kept_codes(tab) == [1, 3, 2].map(with_bank)
}

test "damaged prints and a damaged saved design are passed over, with no warning" {
  set_time_limit(120s)
  first = old_links.code(:first)
  damaged = open_studio()
  print_sheets(damaged)
  set_border(damaged, "5")
  store_print(damaged, "border11_{first}", 2, "2027-02-01T12:00:00Z")
  damaged.store(:unsent, "kept/{with_border(3)}", "\{")
  damaged.store(:local, "design", "\"3-1-1\"")

  tab = open_studio()
  expect tab.count(css(".toast")) == 0 and kept_codes(tab) == [first]
  expect copied_query(tab) == "print={first}"
}

test "each print has her own day when it was last kept, and a wrong clock doesn't spoil the order" {
  set_time_limit(120s)
  tab = open_blank_tab()
  tab.set_time_zone("Asia/Tokyo")
  tab.visit("/")
  store_print(tab, with_bank(55), 1, "2026-12-31T20:00:00Z")
  store_print(tab, with_bank(0), 2, "2099-06-01T00:00:00Z")
  tab.click("Kept prints")
  expect tab.texts(css(".kept-print b")) == ["Jun 1, 2099", "Jan 1, 2027"]
  tab.click("Close")
  save_guide(tab)
  tab.click("Kept prints")
  expect tab.texts(css(".kept-print b")) == ["Mar 1, 2027", "Jun 1, 2099"]
}

test "each print has a picture of its own landscape, in its own inks and paper" {
  tab = open_studio()
  tab.type("Sun across", "0")

  // These pots are out of order.
  glacier = old_links.code(:first)
    .replace("f4d58d-eba05f-c4574a-6b3a5b-1f2440_cream", "16181f-cfe3df-4a84a8-8dbcc6-224a78_buff")

  store_print(tab, glacier, 2, "2027-02-01T12:00:00Z")
  store_print(tab, old_links.code(:lowest), 1, "2027-02-01T12:00:00Z")
  tab.click("Kept prints")
  let_it_grow()

  // These are the sun, the sky and a hill.
  shown = [1, 2].map(place => {
    [(126.0, 26.0), (60.0, 12.0), (112.0, 71.0)]
      .map(((x, y)) => color_at(tab, x, y, canvas: "canvas[aria-label='Print {place}']"))
      .join(" ")
  })

  expect shown == ["f2e3c0 8dbcc6 4a84a8", "000000 000000 000000"]
}

test "each print gives its size and has its shape, and one from before there were sizes is 200 by 150" {
  set_time_limit(120s)
  tab = open_studio()
  older = old_links.code(:first)
  store_print(tab, older, 1, "2027-02-01T12:00:00Z")
  store_print(tab, "75x300_{older}", 2, "2027-02-01T12:00:00Z")
  tab.click("Kept prints")
  let_it_grow()
  expect tab.texts(css(".kept-print small"))
    == ["75 × 300 mm", "1 mm gouge", "200 × 150 mm", "1 mm gouge"]
  expect tab.bounding_boxes(css(".kept-print canvas")).map(box => (box.width, box.height))
    == [(22.5, 90.0), (120.0, 90.0)]

  tab.click("Close")
  save_guide(tab)
  expect kept_codes(tab) == [older, "75x300_{older}"]
}

test "a long list draws few pictures, fits a phone, and can be opened to its end" {
  set_time_limit(120s)
  tab = open_studio()
  tab.resize(320, 568)
  for bank in 0..=100 {
    store_print(tab, with_bank(bank), bank, "2027-02-01T12:00:00Z")
  }

  tab.click("Kept prints")
  let_it_grow()
  expect 3 <= tab.count(css(".kept-print canvas")) <= 20
  expect not tab.overflows_horizontally(css("html, dialog, .kept-print"))
  tab.scroll_by(css("dialog"), 0.0, 100_000.0)
  let_it_grow()
  tab.click("Open print 101")
  expect tab.value("Bank") == "0"
}

test "if the list can't be stored, she's told once, and still gets her guides" {
  set_time_limit(120s)
  tab = open_studio()
  store_print(tab, with_bank(0), 1, "2027-02-01T12:00:00Z")
  tab.set_storage_full(true)
  for is_printing in [false, true] {
    for _ in 0..2 {
      if is_printing { print_sheets(tab) } else { save_guide(tab) }
    }

    wait(1m)
    expect tab.count(css(".toast"), showing: "This design wasn't kept") == 1
    tab.click("Dismiss")
  }

  expect tab.downloads().size == 2 and kept_codes(tab) == [with_bank(0)]
}

test "if a design that's being replaced can't be kept, she's told, and is offered its link" {
  tab = open_studio()
  tab.type("Bank", "20")
  tab.visit("/?print={link_a}")
  tab.set_storage_full(true)
  tab.type("Bank", "0")
  expect tab.has_text(css(".toast"), "Your earlier design wasn't kept")

  // The change couldn't be saved either, and the notice of that mustn't hide the warning.
  tab.resize(360, 740)
  wait(1s)
  notice = tab.bounding_box(css("button", text: "Dismiss"))
  expect not tab.bounding_box(css(".toast")).overlaps(notice)
  tab.click("Copy its link")
  let_it_grow()
  expect tab.copied() is some(link) and link.ends_with("/?print={with_bank(20)}")
}
