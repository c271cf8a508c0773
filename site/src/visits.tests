// The helpers that page tests share.
import codec
import sha256
import test_tabs { BrowserTab, TestColor, css, open_tab, wait }
import ./design { Design }
import ./dials { Dial }
import ./pictures { Image }
import ./png_reader
import ./rules/block { Block }
import ./rules/border { Border }

// Opening the page.

// The code of the first design, with this border.
pub fn with_border(border: Border) -> Text { Design { border }.code() }

// The code of the first design, with its Bank dial at this setting.
pub fn with_bank(bank: Int) -> Text { Design {}.code().replace("-55_", "-{bank}_") }

// A friend's link. Its first stage has four small cuts.
pub const link_a = "235958-92304-666121-564999_0-0-0-0-0-100-100-100-0-0-100-0-0-0-100_wind_widest_f4d58d-eba05f-c4574a-6b3a5b-1f2440_cream"

pub fn open_studio(address: Str = "/", browser: Str = "tab") -> BrowserTab {
  tab = open_tab(address, browser: browser)
  let_it_grow()
  tab
}

// The first design, on this block.
pub fn open_on(block: Block) -> BrowserTab { open_studio("/?print={Design { block }.code()}") }

pub fn let_it_grow() { wait(100ms) }

// Composing.

pub const border_field = "Border, in millimeters"

pub fn enter(tab: BrowserTab, field: Str, typed: Str) {
  tab.type(field, typed)
  tab.press_in(field, "enter")
}

pub fn set_border(tab: BrowserTab, typed: Str) {
  tab.click("Compose")
  enter(tab, border_field, typed)
  let_it_grow()
}

pub fn border_shown(tab: BrowserTab) -> Text {
  tab.click("Compose")
  tab.value(border_field)
}

pub fn knob(dial: Dial) -> Text { css("[data-dial={dial.name}] svg") }

// Drags a dial up by 20 of its 100, and doesn't let go.
pub fn hold_dial(tab: BrowserTab, dial: Dial) {
  tab.point_at(knob(dial), 0.0, 0.0)
  tab.pointer_down()
  tab.point_at(knob(dial), 0.0, -32.0)
}

// Reading the pictures.

// The color on a canvas as six hex digits, at a point that's in millimeters on the block.
pub fn color_at(tab: BrowserTab, x: F64, y: F64, canvas: Str = ".easel canvas") -> Text {
  scale = tab.bounding_box(css(canvas)).width / 200.0
  hex(tab.color_at(css(canvas), x * scale, y * scale))
}

// Colors from all over the large picture, which are enough to tell one landscape from another.
pub fn glance(tab: BrowserTab) -> List<Text> {
  canvas = css(".easel canvas")
  scale = tab.bounding_box(canvas).width / 200.0
  List.filled_by(16, index => {
    hex(tab.color_at(canvas, F64(7 + index * 67 % 190) * scale, F64(4 + index * 9) * scale))
  })
}

fn hex(color: TestColor) -> Text { "{color.r.hex(2)}{color.g.hex(2)}{color.b.hex(2)}" }

// Taking things away.

pub fn copied_query(tab: BrowserTab) -> Text {
  tab.click("Copy a link")
  let_it_grow()
  link = tab.copied() else panic("the link was copied")
  link.cut('?').1 else panic("a link has a query")
}

pub fn show_stage(tab: BrowserTab, stage: Int) {
  tab.click(css(".strip [aria-label^='Stage {stage}:']"))
}

pub fn save_guide(tab: BrowserTab) {
  tab.click("Carve")
  let_it_grow()
  tab.click("Save this guide")
  let_it_grow()
}

pub fn print_sheets(tab: BrowserTab) {
  tab.click("Carve")
  let_it_grow()
  tab.click("Print all five guides")
  tab.click("Print the sheets")
  tab.click("Close")
}

// The PNG that this button saves, which has to have this name and to record its real size.
pub fn saved_by(tab: BrowserTab, button: Str, name: Str) -> Image {
  tab.click(button)
  let_it_grow()
  file = tab.downloads().last() else panic("nothing was saved")
  if file.name != name { panic("the file has the wrong name") }
  image = png_reader.decode(file.body)
  expect png_reader.millimeters(file.body) == (F64(image.width) / 6.0, F64(image.height) / 6.0)
  image
}

// Each pixel as 0xRRGGBBAA.
pub fn pixels(image: Image) -> List<u32> {
  List.filled_by(image.width * image.height, at => image.bytes.load_be32(4 * at))
}

table drawn_symbol(pixel: u32) -> u8 {
  0xc9c2b4ff               => '#'
  0xc42b1cff or 0xe8664fff => 'x'
  0xffffffff               => '.'
  else                     => '?'
}

// Saves all five guides, from stage 1, and gives their fingerprint as old_links.tests writes it.
pub fn saved_fingerprint(tab: BrowserTab) -> Text {
  var hash = sha256.Sha256(), sizes = Set<Text>()
  tab.click("Carve")
  for stage in 1..=5 {
    if stage > 1 { tab.click("Next stage") }
    guide = saved_by(tab, "Save this guide", "stage-{stage}-mirrored-guide.png")
    hash.add(pixels(guide).map(pixel => drawn_symbol(pixel)))
    sizes.add("{guide.width}x{guide.height}")
  }

  "{sizes.keys().join(" ")} {codec.hex(hash.digest()[..8])}"
}

// Kept prints.

// The codes of the designs under "Kept prints", from the top.
pub fn kept_codes(tab: BrowserTab) -> List<Text> {
  tab.click("Kept prints")
  codes = listed_codes(tab)
  tab.click("Close")
  codes
}

// The same, for a list that's already open.
pub fn listed_codes(tab: BrowserTab) -> List<Text> {
  List.filled_by(tab.count(css(".kept-print")), index => {
    tab.attribute("Open print {index + 1}", "data-code") else panic("a print has its code")
  })
}

pub fn open_kept(tab: BrowserTab, place: Int) {
  tab.click("Kept prints")
  tab.click("Open print {place}")
  let_it_grow()
}

pub fn remove_kept(tab: BrowserTab, place: Int) {
  tab.click("Kept prints")
  tab.click("Remove print {place}")
  tab.click("Remove")
  tab.click("Close")
}

// People's browsers hold these keys and texts, so they have to go on being read.
pub fn store_print(tab: BrowserTab, code: Str, turn: Int, at: Str) {
  tab.store(:unsent, "kept/{code}", "\{\"turn\":{turn},\"at\":\"{at}\"}", is_heard: false)
}
