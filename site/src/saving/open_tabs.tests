// Drives a tab, for the tests that draw things to do in several. A design is known by its code.
//
// This says nothing of what a deed should lead to. Each test works that out for itself.
import test_tabs { BrowserTab, css }
import ../rules/border { Border }
import ../visits {
  border_field, enter, kept_codes, open_studio, print_sheets, remove_kept, save_guide, with_bank,
}

pub type Deed =
  | turn_bank(Int)
  | enter_border(Border)
  | undo
  | redo
  | follow_link(code: Text)
  | reload
  | new_tab
  | save_guide
  | print_sheets
  | open_print(code: Text)
  | remove_print(code: Text)

// Between deeds, it's always on the Compose step.
pub type OpenTab { pub readonly tab: BrowserTab }

pub fn OpenTab.new() -> OpenTab { OpenTab { tab: open_studio() } }

// The code of the design on show. No deed changes more of the first design than these two settings.
pub fn OpenTab.shown(self) -> Text {
  code = with_bank(@tab.value("Bank").to_int() else panic("a dial has a number"))
  border = @tab.value(border_field)
  if border == "0" { code } else { "border{border}_{code}" }
}

pub fn OpenTab.do(edit self, deed: Deed) {
  match deed {
    :turn_bank(bank) => @tab.type("Bank", "{bank}")
    :enter_border(border) => enter(@tab, border_field, "{border}")
    :undo => @tab.click("Undo")
    :redo => @tab.click("Redo")
    :follow_link(code) => @tab.visit("/?print={code}")
    :reload => @tab.reload()
    :new_tab => {
      @tab.close()
      self = OpenTab()
    }
    :save_guide | :print_sheets => {
      if deed == :save_guide { save_guide(@tab) } else { print_sheets(@tab) }
      @tab.click("Compose")
    }
    :open_print(code) => {
      @tab.click("Kept prints")
      @tab.click(css("[data-code='{code}']"))
    }
    :remove_print(code) => {
      remove_kept(@tab, 1 + (kept_codes(@tab).find(code) else panic("the print is listed")))
    }
  }
}
