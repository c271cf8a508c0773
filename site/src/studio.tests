import test_tabs { BrowserTab, css }
import ./visits { glance, hold_dial, knob, let_it_grow, open_studio }

with test_tabs

fn picture_width(tab: BrowserTab) -> Text? {
  let_it_grow()
  tab.attribute(css(".easel canvas"), "width")
}

test "Undo brings back the landscape from before a regrowth, and Redo the one after" {
  tab = open_studio()
  expect tab.is_disabled("Undo") and tab.is_disabled("Redo")
  before = glance(tab)
  tab.click("Regrow")
  let_it_grow()
  after = glance(tab)
  tab.click("Undo")
  let_it_grow()
  expect glance(tab) == before and tab.is_disabled("Undo")
  tab.press("ctrl+shift+z")
  let_it_grow()
  expect glance(tab) == after and after != before
}

test "a drag shows drafts, ends in a finished picture, and is one step for Undo" {
  tab = open_studio()
  hold_dial(tab, :mist)
  tab.point_at(knob(:mist), 0.0, -48.0)
  expect picture_width(tab) == "400"
  tab.pointer_up()
  expect picture_width(tab) == "1200"
  tab.press("ctrl+z")
  expect tab.value("Mist") == "55" and tab.is_disabled("Undo")
}

test "a drag that's interrupted still ends in a finished picture" {
  tab = open_studio()
  tab.finger_down(knob(:mist), 0.0, 0.0)
  tab.finger_move(knob(:mist), 0.0, -32.0)
  tab.cancel_touch()
  expect tab.value("Mist") == "75" and picture_width(tab) == "1200"
}

test "an arrow key is a whole gesture" {
  tab = open_studio()
  tab.press_in("Mist", "right")
  expect picture_width(tab) == "1200" and tab.is_enabled("Undo")
}

test "a choice that changes nothing leaves nothing to undo" {
  tab = open_studio()
  tab.click("1 mm")
  tab.click(knob(:mist))
  expect tab.is_disabled("Undo")
}

test "leaving for the guides in the middle of a drag doesn't leave them as drafts" {
  tab = open_studio()
  hold_dial(tab, :mist)
  tab.press_in("Stage 2: Apricot", "enter")
  tab.pointer_up()
  expect picture_width(tab) == "1200" and tab.is_enabled("Save this guide")
}

// This is all that Chromium says when the button comes up somewhere that the page can't hear it.
test "a dial lets go when the browser has missed the button's release" {
  tab = open_studio()
  hold_dial(tab, :mist)
  tab.fire_event(knob(:mist), "lostpointercapture")
  tab.point_at(knob(:mist), 0.0, 16.0)
  expect tab.value("Mist") == "75" and picture_width(tab) == "1200"
}

test "however a drag ends, the dial stays put, and its design is finished, saved and one step" {
  set_time_limit(120s)
  ending = each("pointerup", "pointercancel", "lostpointercapture")
  tab = open_studio()
  for dial in [Dial.sun_across, :mist, :ripples, :bank] {
    turned = dials.setting(Scene {}, dial) + 20
    hold_dial(tab, dial)
    tab.fire_event(knob(dial), ending)
    tab.point_at(knob(dial), 0.0, 16.0)
    expect tab.value(dial.label) == "{turned}" and picture_width(tab) == "1200"

    var expected = Design {}
    dials.setting(edit expected.scene, dial) = turned
    expect tab.stored(:local, "design") == "\"{expected.code()}\""
    tab.pointer_up()
    tab.click("Undo")
    expect tab.is_disabled("Undo")
  }
}
