// Helpers for the page tests.
import test_tabs { BrowserTab, TestColor, css, open_tab, wait }
import ./design { Design }
import ./rules/block { Block }
import ./rules/border { Border }

pub fn open_studio(address: Str = "/", browser: Str = "tab") -> BrowserTab {
  tab = open_tab(address, browser: browser)
  let_it_grow()
  tab
}

// The first design, on this block.
pub fn open_on(block: Block) -> BrowserTab { open_studio("/?print={Design { block }.code()}") }

// The code of the first design, with this border.
pub fn with_border(border: Border) -> Text { Design { border }.code() }

pub fn border_shown(tab: BrowserTab) -> Text {
  tab.click("Compose")
  tab.value("Border, in millimeters")
}

// A friend's link. Its first stage has four small cuts.
pub const link_a = "235958-92304-666121-564999_0-0-0-0-0-100-100-100-0-0-100-0-0-0-100_wind_widest_f4d58d-eba05f-c4574a-6b3a5b-1f2440_cream"

pub fn let_it_grow() { wait(100ms) }

// The color on a canvas as six hex digits, at a point that's in millimeters on the block.
pub fn color_at(tab: BrowserTab, x: F64, y: F64, canvas: Str = ".easel canvas") -> Text {
  scale = tab.bounding_box(css(canvas)).width / 200.0
  hex(tab.color_at(css(canvas), x * scale, y * scale))
}

// Colors from all over the large picture, which are enough to tell one landscape from another.
pub fn glance(tab: BrowserTab) -> List<Text> {
  canvas = css(".easel canvas")
  scale = tab.bounding_box(canvas).width / 200.0
  List.filled_by(16, index => {
    hex(tab.color_at(canvas, F64(7 + index * 67 % 190) * scale, F64(4 + index * 9) * scale))
  })
}

// The codes of the designs under "Kept prints", from the top.
pub fn kept_codes(tab: BrowserTab) -> List<Text> {
  tab.click("Kept prints")
  codes = listed_codes(tab)
  tab.click("Close")
  codes
}

// The same, for a list that's already open.
pub fn listed_codes(tab: BrowserTab) -> List<Text> {
  List.filled_by(tab.count(css(".kept-print")), index => {
    tab.attribute("Open print {index + 1}", "data-code") else panic("a print has its code")
  })
}

pub fn open_kept(tab: BrowserTab, place: Int) {
  tab.click("Kept prints")
  tab.click("Open print {place}")
  let_it_grow()
}

fn hex(color: TestColor) -> Text { "{color.r.hex(2)}{color.g.hex(2)}{color.b.hex(2)}" }
