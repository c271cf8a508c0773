// Draws things to do in two tabs, and looks after each for a design that has been lost.
//
// It doesn't say just when a design is saved or kept, which the model in kept.tests does.
import random
import test_tabs { BrowserTab }
import ../rules/border { Border }
import ../visits { store_print, with_border }
import ./open_tabs { Deed, OpenTab }

with test_tabs

fn saved_in(tab: BrowserTab) -> Text? {
  tab.stored(:local, "design").map(it => it.replace("\"", ""))
}

fn listed_in(tab: BrowserTab) -> List<Text> {
  tab.stored_keys(:unsent).filter(key => key.starts_with("kept/"))
}

fn still_has(tab: BrowserTab, code: Str) -> Bool {
  saved_in(tab) == code or listed_in(tab).has("kept/{code}")
}

// What made a step that Undo can take back. The steps that a tab opens with are visits.
type Cause = an_edit | an_opening | a_visit

type Steps { done: List<Cause> = [], undone: List<Cause> = [] }

// Whether the deed would do anything in this tab.
fn Steps.allow(self, deed: Deed, used: OpenTab) -> Bool {
  match deed {
    :enter_border(border) => used.shown() != with_border(border)
    :open_print(code) => used.shown() != code
    :undo => used.tab.is_enabled("Undo")
    :redo => not @undone.is_empty()
    else => true
  }
}

// Gives the cause of the step that the deed made, undid or redid, if there was one.
fn Steps.note(edit self, deed: Deed) -> Cause? {
  match deed {
    :enter_border(_) => self = Steps { done: @done + [:an_edit] }
    :open_print(_) => self = Steps { done: @done + [:an_opening] }
    :undo => @undone.push(@done.pop() else :a_visit)
    :redo => @done.push(@undone.pop() else panic("something was undone"))
    else => self = Steps {}
  }

  if deed == :undo { @undone.last() } else { @done.last() }
}

fn loads(border: Border) -> List<Deed> {
  link = Deed.follow_link(with_border(border))
  [link, link, :reload, :new_tab]
}

fn presses(border: Border) -> List<Deed> {
  entry = Deed.enter_border(border)
  [entry, entry, :open_print(with_border(border)), :undo, :undo, :undo, :redo, :redo]
}

test "only an edit to the saved design gives it up, and the one edited last is never lost" {
  set_time_limit(240s)
  var rng = random.new(each(0..4)), edited: Text? = none
  var tabs = List.filled_by(2, _ => OpenTab()), steps = [Steps {}, Steps {}]
  for count in 1..160 {
    index = rng.below(4) / 3
    edit used = tabs[index]
    (shown, saved, listed) = (used.shown(), saved_in(used.tab), listed_in(used.tab))

    // Loading a page is slow, so only every eighth deed does that. There are few borders, so that
    // the same designs come back.
    is_load = count % 8 == 0
    (choice, border) = (rng.below(if is_load { 4 } else { 8 }), Border(rng.below(8)))
    deed = if is_load { loads(border)[choice] } else { presses(border)[choice] }
    var cause: Cause? = none
    if steps[index].allow(deed, used) {
      if deed is :open_print(code) { store_print(used.tab, code, 0, "2027-02-01T12:00:00Z") }
      used.do(deed)
      cause = steps[index].note(deed)
    }

    if cause == :an_edit { edited = used.shown() }
    if edited is some(code) { expect still_has(used.tab, code) }
    undoes_opening = deed == :undo and cause == :an_opening
    edits_saved = cause == :an_edit and saved == shown
    if undoes_opening or edits_saved { expect listed_in(used.tab) == listed }

    // The print that was opened may have been removed since.
    may_go = edits_saved or (undoes_opening and saved == shown and not listed.has("kept/{shown}"))
    if saved is some(code) and not may_go { expect still_has(used.tab, code) }

    // She removes prints, or every design would soon be listed, and none could be lost.
    for key in listed_in(used.tab) {
      if key != "kept/{edited else ""}" and rng.below(2) == 0 { used.tab.store(:unsent, key, none) }
    }
  }
}
