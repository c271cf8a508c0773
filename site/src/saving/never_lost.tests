// Draws things to do in two tabs, and looks after each for a design that has been lost.
//
// It doesn't say just when a design is saved or kept, which the model in kept.tests does.
import random
import test_tabs { BrowserTab, css, open_tab }
import ../rules/border { Border }
import ../visits { border_field, border_shown, enter, store_print, with_border }

with test_tabs

type Deed = follow_link | reload | new_tab | set_border | open_print | undo | redo

// What made a step that Undo can take back. The steps that a tab opens with are visits.
type Cause = an_edit | an_opening | a_visit

type OpenTab { tab: BrowserTab, done: List<Cause> = [], undone: List<Cause> = [] }

fn OpenTab.shown(self) -> Text { with_border(Border(border_shown(@tab).to_int() else -1)) }

fn OpenTab.saved(self) -> Text? {
  @tab.stored(:local, "design").map(it => it.replace("\"", ""))
}

fn OpenTab.listed(self) -> List<Text> {
  @tab.stored_keys(:unsent).filter(key => key.starts_with("kept/"))
}

fn OpenTab.still_has(self, code: Str) -> Bool { @saved() == code or @listed().has("kept/{code}") }

// Gives the cause of the step that was made, undone or redone, if there was one.
fn OpenTab.do(edit self, deed: Deed, border: Border) -> Cause? {
  match deed {
    :follow_link => {
      @tab.visit("/?print={with_border(border)}")
      self = OpenTab { tab: @tab }
    }
    :reload => {
      @tab.reload()
      self = OpenTab { tab: @tab }
    }
    :new_tab => {
      @tab.close()
      self = OpenTab { tab: open_tab("/") }
    }
    :set_border => if @shown() != with_border(border) {
      enter(@tab, border_field, "{border}")
      @done.push(:an_edit)
      @undone.clear()
      return :an_edit
    }
    :open_print => if @shown() != with_border(border) {
      store_print(@tab, with_border(border), 0, "2027-02-01T12:00:00Z")
      @tab.click("Kept prints")
      @tab.click(css("[data-code='{with_border(border)}']"))
      @done.push(:an_opening)
      @undone.clear()
      return :an_opening
    }
    :undo => if @tab.is_enabled("Undo") {
      @tab.click("Undo")
      @undone.push(@done.pop() else :a_visit)
      return @undone.last()
    }
    :redo => if @undone.pop() is some(cause) {
      @tab.click("Redo")
      @done.push(cause)
      return cause
    }
  }

  none
}

// Loading a page is slow, so only every eighth deed does that.
const loads: List<Deed> = [:follow_link, :follow_link, :reload, :new_tab]

const presses: List<Deed> = [
  :set_border, :set_border, :open_print, :undo, :undo, :undo, :redo, :redo,
]

test "only an edit to the saved design gives it up, and the one edited last is never lost" {
  set_time_limit(240s)
  var rng = random.new(each(0..4)), edited: Text? = none
  var tabs = List.filled_by(2, _ => OpenTab { tab: open_tab("/") })
  for count in 1..160 {
    edit used = tabs[rng.below(4) / 3]
    deeds = if count % 8 == 0 { loads } else { presses }
    (shown, saved, listed) = (used.shown(), used.saved(), used.listed())

    // There are few borders, so that the same designs come back.
    deed = deeds[rng.below(deeds.size)]
    cause = used.do(deed, Border(rng.below(8)))
    if cause == :an_edit { edited = used.shown() }
    if edited is some(code) { expect used.still_has(code) }
    undoes_opening = deed == :undo and cause == :an_opening
    edits_saved = cause == :an_edit and saved == shown
    if undoes_opening or edits_saved { expect used.listed() == listed }

    // The print that was opened may have been removed since.
    may_go = edits_saved or (undoes_opening and saved == shown and not listed.has("kept/{shown}"))
    if saved is some(code) and not may_go { expect used.still_has(code) }

    // She removes prints, or every design would soon be listed, and none could be lost.
    for key in used.listed() {
      if key != "kept/{edited else ""}" and rng.below(2) == 0 { used.tab.store(:unsent, key, none) }
    }
  }
}
