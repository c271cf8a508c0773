import test_tabs { css }
import ../landscape/scene { Scene }
import ../visits { glance, let_it_grow, open_studio }

with test_tabs

test "the sketch has more colors than there are inks, and the print comes back afterward" {
  tab = open_studio()
  printed = glance(tab)
  tab.click("Sketch")
  expect Set.of(glance(tab)).size > 6
  tab.click("Preview")
  expect glance(tab) == printed
}

test "the slivers' caption gives their share for the chosen tool" {
  set_time_limit(120s)
  grown = landscape.grow(Scene {}, :broad, :finished)
  var changed = 0
  for at, tone in grown.plan.tones {
    if tone != grown.rough.tones[at] { changed += 1 }
  }

  tab = open_studio()
  tab.click("Slivers")
  tab.click("2 mm")
  let_it_grow()
  percent = (F64(changed) / 10_800.0).to_fixed(1)
  expect tab.has_text(css("figcaption"), "The pink {percent}% was thinner than 2 mm")
}
