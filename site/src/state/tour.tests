import test_tabs { becomes_true, css, wait }
import ../visits { tap, visit }

with test_tabs

test "left alone, the page grows a web, traces a knot and starts another, until someone touches it" {
  set_time_limit(12m)
  tab = visit()
  wait(55s)
  expect tab.value("Time") == "0" and not tab.is_visible("Touch anywhere to take over")
  wait(6s)
  expect tab.is_visible("Touch anywhere to take over")

  wait(45s)
  expect tab.has_text(css(".knot p"), "specks at 13.8 billion years")
  wait(14s)
  expect tab.value("Time") == "0" and tab.is_visible("Watch it form")
  expect becomes_true(40s, () => tab.is_visible("Pause"))
  expect tab.count(css(".knot")) == 0

  tap(tab, (500, 350))
  expect not tab.is_visible("Touch anywhere to take over")
}
