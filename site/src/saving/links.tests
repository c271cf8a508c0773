import test_tabs { css }
import ../old_links
import ../visits { glance, let_it_grow, open_studio }

with test_tabs

test "a link shows a friend the same print, and Undo gives her back her own" {
  set_time_limit(120s)
  tab = open_studio()
  tab.click("Surprise me")
  tab.click("Copy a link")
  let_it_grow()
  link = tab.copied() else ""

  friend = open_studio(browser: "friend")
  friend.press_in("Bank", "end")
  friend.visit("/?{link.cut('?').1 else ""}")
  let_it_grow()
  expect glance(friend) == glance(tab)
  friend.click("Undo")
  friend.reload()
  expect friend.value("Bank") == "100"
}

test "a broken link says so" {
  tab = open_studio("/?print=3-1-1")
  expect tab.has_text(css(".toast"), "That link is incomplete")
}

test "a link whose block is out of range, or that's cut short, says so and isn't opened" {
  code = "100x300_{old_links.code(:wind)}"
  broken = each(code.replace("x300", "x321"), code.replace("_buff", ""), "100x300", "")
  tab = open_studio("/?print={broken}")
  expect tab.has_text(css(".toast"), "That link is incomplete") and tab.value("Bank") == "55"
}
