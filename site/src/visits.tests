// Helpers for the page tests.
import test_tabs { BrowserTab, css, open_tab, wait }

pub fn open_studio(address: Str = "/") -> BrowserTab {
  tab = open_tab(address)
  let_it_grow()
  tab
}

pub fn let_it_grow() { wait(100ms) }

// The color on a canvas as six hex digits, at a point that's in millimeters on the block.
pub fn color_at(tab: BrowserTab, x: F64, y: F64, canvas: Str = ".easel canvas") -> Text {
  scale = tab.bounding_box(css(canvas)).width / 200.0
  color = tab.color_at(css(canvas), x * scale, y * scale)
  "{color.r.hex(2)}{color.g.hex(2)}{color.b.hex(2)}"
}

// Colors from all over the large picture, which are enough to tell one landscape from another.
pub fn glance(tab: BrowserTab) -> List<Text> {
  List.filled_by(24, index => color_at(tab, F64(7 + index * 67 % 190), F64(4 + index * 6)))
}
