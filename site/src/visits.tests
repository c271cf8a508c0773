// Helpers for the page tests.
import test_tabs { BrowserTab, TestColor, css, open_tab, wait }

pub fn open_studio(address: Str = "/", browser: Str = "tab") -> BrowserTab {
  tab = open_tab(address, browser: browser)
  let_it_grow()
  tab
}

pub fn let_it_grow() { wait(100ms) }

// The color on a canvas as six hex digits, at a point that's in millimeters on the block.
pub fn color_at(tab: BrowserTab, x: F64, y: F64, canvas: Str = ".easel canvas") -> Text {
  scale = tab.bounding_box(css(canvas)).width / 200.0
  hex(tab.color_at(css(canvas), x * scale, y * scale))
}

// Colors from all over the large picture, which are enough to tell one landscape from another.
pub fn glance(tab: BrowserTab) -> List<Text> {
  canvas = css(".easel canvas")
  scale = tab.bounding_box(canvas).width / 200.0
  List.filled_by(16, index => {
    hex(tab.color_at(canvas, F64(7 + index * 67 % 190) * scale, F64(4 + index * 9) * scale))
  })
}

fn hex(color: TestColor) -> Text { "{color.r.hex(2)}{color.g.hex(2)}{color.b.hex(2)}" }
