import test_tabs { css }
import ./visits { open_studio }

with test_tabs

test "each step leads to the next, and each fits a phone" {
  set_time_limit(120s)
  tab = open_studio()
  tab.resize(360, 740)
  for next in ["Choose inks", "See the guides", "Print all five guides"] {
    expect not tab.overflows_horizontally(css("html"))
    tab.click(next)
  }

  expect not tab.overflows_horizontally(css("dialog"))
}

test "the picture, its stages and all the dials fit a laptop's window" {
  tab = open_studio()
  for step in ["Compose", "Carve"] {
    tab.click(step)
    for part in [".strip", ".controls"] {
      box = tab.bounding_box(css(part))
      expect box.y + box.height <= 800.0
    }
  }
}

test "the page survives someone who presses things at random" {
  set_time_limit(240s)
  tab = open_studio()
  tab.run_random_steps(25)
  expect tab.title() == "One Block, Five Inks"
}
