import test_tabs { TestColor, css, open_tab, wait }

test "the sun is bare paper" with test_tabs {
  tab = open_tab("/")
  wait(1s)
  expect tab.color_at(css("canvas"), 757.0, 135.0) == TestColor { r: 250, g: 243, b: 224, a: 255 }
}
