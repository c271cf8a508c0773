import test_tabs { BrowserTab, css, wait }
import ../landscape/scene { Scene }
import ../rules/block { Block, first_block }
import ../visits { color_at, glance, let_it_grow, open_on, open_studio }

with test_tabs

test "the sketch has more colors than there are inks, and the print comes back afterward" {
  tab = open_studio()
  printed = glance(tab)
  tab.click("Sketch")
  expect Set.of(glance(tab)).size > 6
  tab.click("Preview")
  expect glance(tab) == printed
}

test "the slivers' caption gives their share for the chosen tool" {
  set_time_limit(120s)
  grown = landscape.grow(Scene {}, first_block, 0, :broad, :finished)
  var changed = 0
  for at, tone in grown.plan.tones {
    if tone != grown.rough.tones[at] { changed += 1 }
  }

  tab = open_studio()
  tab.click("Slivers")
  tab.click("2 mm")
  let_it_grow()
  percent = (F64(changed) / 10_800.0).to_fixed(1)
  expect tab.has_text(css("figcaption"), "The pink {percent}% was thinner than 2 mm")
}

test "the print builds up from bare paper, an ink at a time, and ends as the preview" {
  tab = open_studio()
  tab.click("Watch it print")
  expect color_at(tab, 16.4, 125.0, canvas: ".pull > canvas") == "faf3e0"
  expect color_at(tab, 16.4, 125.0, canvas: ".fresh canvas") == "f4d58d"
  wait(3.3s)
  expect tab.is_visible("Stage 3: cut, and then print Madder.")
  expect color_at(tab, 16.4, 125.0, canvas: ".fresh canvas") == "c4574a"
  wait(5s)
  expect color_at(tab, 16.4, 125.0) == "1f2440" and tab.is_visible("Watch it print")
}

test "Stop ends the showing, and so does going to another step" {
  tab = open_studio()
  for interruption in ["Stop", "Ink"] {
    tab.click("Watch it print")
    expect tab.count(css(".pull")) == 1
    tab.click(interruption)
    wait(2s)
    expect tab.count(css(".pull")) == 0
  }
}

test "a guide can be enlarged, and stays so from one stage to the next" {
  tab = open_studio()
  canvas = css(".easel canvas")
  whole = tab.bounding_box(canvas).width
  tab.click("Carve")
  tab.click("Zoom in")
  tab.click("Next stage")
  wait(1s)
  expect tab.bounding_box(canvas).width.is_near(2.0 * whole, 1.0)
}

// Drags the guide as far as it goes. `right` and `down` are -1, 0 or 1.
fn drag_guide(tab: BrowserTab, right: F64, down: F64) {
  frame = tab.bounding_box("Carving guide")
  (x, y) = (frame.width / 2.0, frame.height / 2.0)
  for _ in 0..5 {
    tab.point_at("Carving guide", x - 0.8 * right * x, y - 0.8 * down * y)
    tab.pointer_down()
    tab.point_at("Carving guide", x, y)
    tab.point_at("Carving guide", x + 0.8 * right * x, y + 0.8 * down * y)
    tab.pointer_up()
  }

  wait(1s)
}

test "a narrow guide that's zoomed in stops at its own edge when it's dragged" {
  set_time_limit(120s)
  tab = open_on(Block { width: 75, height: 320 })
  tab.click("Carve")
  tab.click("Zoom in")
  tab.click("Zoom in")
  drag_guide(tab, 1.0, 0.0)
  expect tab.bounding_box(css(".easel canvas")).x.is_near(tab.bounding_box("Carving guide").x, 1.0)
}

// Where a guide of this length should start in its frame, once it has been dragged this way.
fn resting_place(guide: F64, frame: F64, way: F64) -> F64 {
  if guide <= frame { (frame - guide) / 2.0 } else if way > 0.0 { 0.0 } else { frame - guide }
}

test "on any block, a zoomed guide drags just to each corner, and is in the middle where it fits" {
  set_time_limit(240s)
  (width, height) = each((75, 320), (320, 75), (210, 297), (200, 150), (75, 75), (120, 260))
  tab = open_on(Block { width, height })
  tab.click("Carve")

  // It's zoomed in halfway and then fully. The last two windows are a phone's, either way round.
  for (button, across, high) in [
    ("Zoom in", 1280, 800), ("Zoom in", 1280, 800), ("Next stage", 390, 800),
    ("Zoom out", 800, 390),
  ] {
    tab.resize(across, high)
    tab.click(button)
    for (right, down) in [(1.0, 1.0), (-1.0, 1.0), (-1.0, -1.0), (1.0, -1.0)] {
      drag_guide(tab, right, down)
      (guide, frame) = (tab.bounding_box(css(".easel canvas")), tab.bounding_box("Carving guide"))
      expect (guide.x - frame.x).is_near(resting_place(guide.width, frame.width, right), 1.0)
      expect (guide.y - frame.y).is_near(resting_place(guide.height, frame.height, down), 1.0)
    }
  }
}

test "a zoomed guide goes to the middle when another window or block leaves room for it" {
  set_time_limit(120s)
  is_resized = each(true, false)
  tab = open_on(Block { width: 75, height: 320 })
  if is_resized { tab.resize(390, 1600) } else { tab.click("Turn the block") }
  let_it_grow()
  tab.click("Carve")
  tab.click("Zoom in")
  if is_resized { tab.click("Zoom in") }
  drag_guide(tab, 1.0, 1.0)
  if is_resized { tab.resize(1280, 500) } else { tab.click("Undo") }
  wait(1s)
  (guide, frame) = (tab.bounding_box(css(".easel canvas")), tab.bounding_box("Carving guide"))
  expect guide.width < frame.width
  expect (guide.x - frame.x).is_near((frame.width - guide.width) / 2.0, 1.0)
}

test "the zoom buttons hide none of a guide" {
  tab = open_studio()
  tab.click("Stage 5: Indigo")
  expect not tab.bounding_box("Zoom in").overlaps(tab.bounding_box(css(".easel canvas")))
}

test "in any window, the whole guide is on show with no control or words over it" {
  set_time_limit(120s)
  tab = open_studio()
  tab.click("Carve")
  for (width, height) in [
    (320, 568), (390, 800), (800, 390), (768, 1024), (1280, 800), (2560, 1440),
  ] {
    tab.resize(width, height)
    picture = tab.bounding_box(css(".easel canvas"))
    others = tab.bounding_boxes(css("button, figcaption, .masthead, .controls"))
    expect others.filter(box => box.overlaps(picture)) == []
    frame = tab.bounding_box("Carving guide")
    expect frame.x <= picture.x and picture.x + picture.width <= frame.x + frame.width
    expect (picture.y, picture.height) == (frame.y, frame.height)
  }
}
