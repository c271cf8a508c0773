import test_tabs { css }
import ../old_links
import ../visits { color_at, copied_query, glance, hold_dial, knob, let_it_grow, open_studio }

with test_tabs

test "the sun is bare paper, and its dial moves it across the sky" {
  tab = open_studio()
  tab.type("Clouds", "0")
  tab.type("Sun height", "100")
  tab.type("Sun across", "0")
  let_it_grow()
  expect color_at(tab, 18.0, 18.0) == "faf3e0" and color_at(tab, 182.0, 18.0) != "faf3e0"

  tab.type("Sun across", "100")
  let_it_grow()
  expect color_at(tab, 182.0, 18.0) == "faf3e0" and color_at(tab, 18.0, 18.0) != "faf3e0"
}

test "a dial that counts things shows the count, and follows the arrow keys" {
  tab = open_studio()
  tab.press_in("Ranges", "right")
  tab.press_in("How many", "left")
  tab.type("Clouds", "100")
  expect ["ranges", "density", "clouds"].flat_map(name => tab.texts(css("[data-dial={name}] text")))
    == ["4", "5", "10"]
}

test "a dial is dragged, stops at its end, and stays put once it's let go" {
  tab = open_studio()
  hold_dial(tab, :mist)
  expect tab.value("Mist") == "75"
  tab.point_at(knob(:mist), -200.0, 0.0)
  expect tab.value("Mist") == "0"
  tab.pointer_up()
  tab.point_at(knob(:mist), 10.0, 0.0)
  expect tab.value("Mist") == "0"
}

test "regrowing gives a new picture from the same dials, and a surprise moves them too" {
  tab = open_studio()
  (first_picture, readings) = (glance(tab), tab.texts(css(".knob text")))
  tab.click("Regrow")
  let_it_grow()
  expect glance(tab) != first_picture and tab.texts(css(".knob text")) == readings
  tab.click("Surprise me")
  expect tab.texts(css(".knob text")) != readings
}

test "changes that come while a landscape is growing end in the last one's picture" {
  tab = open_studio()
  first_picture = glance(tab)
  tab.type("Level", "0")
  tab.click("3 mm")
  tab.click("1 mm")
  tab.type("Level", "65")
  let_it_grow()
  expect glance(tab) == first_picture
}

test "regrowing a layer changes only its own seed in the link, and is one step for Undo" {
  set_time_limit(120s)
  (layer, place) = each(("sky", 0), ("hills", 1), ("water", 2), ("trees", 3))
  first = "print={old_links.code(:first)}"
  tab = open_studio()
  tab.click("Regrow the {layer}")
  regrown = copied_query(tab)

  var seeds: List<Text> = ["3", "1", "1", "2"]
  seeds[place] = regrown["print=".size..].cut('_').0.split('-').list()[place]
  expect regrown == first.replace("3-1-1-2", seeds.join("-")) and regrown != first
  tab.click("Undo")
  expect copied_query(tab) == first and tab.is_disabled("Undo")
}

test "another cut for the sky changes only its name in the link, and is one step for Undo" {
  set_time_limit(120s)
  first = "print={old_links.code(:first)}"
  tab = open_studio()
  tab.click("Rays")
  expect copied_query(tab) == first.replace("rings", "rays")
  tab.click("Undo")
  expect copied_query(tab) == first and tab.is_disabled("Undo")
}
