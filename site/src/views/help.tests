import test_tabs { css, wait }
import ../testing/visits { jump_to, visit }

with test_tabs

test "the help can start the tour, and then gets out of the way" {
  set_time_limit(12m)
  tab = visit()
  tab.click("About this exhibit")
  expect tab.is_visible("Choose the next largest knot")
  tab.click("Watch the tour")
  expect tab.is_visible("Touch anywhere to take over")
  expect not tab.is_visible("Choose the next largest knot")
}

test "the help explains gravity, tries and arrows, and opens at its title on a phone" {
  set_time_limit(12m)
  tab = visit(390, 800)
  tab.click("About this exhibit")
  expect tab.has_text(css("dialog"), "that's a try") and tab.has_text(css("dialog"), "their tails")
  expect tab.has_text(css("dialog"), "set Gravity to Half or Double")
  sheet = tab.bounding_box(css("dialog"))
  (title, close) = (tab.bounding_box(css("dialog h2")), tab.bounding_box("Close"))
  expect 0.0 <= sheet.y <= title.y and close.y + close.height <= sheet.y + sheet.height <= 800.0
  tab.click("Close")
  expect tab.count(css("dialog")) == 0
}

test "the help can be seen in a narrow window, though a card has taken the heading's place" {
  set_time_limit(12m)
  tab = visit(390, 800)
  jump_to(tab, 25)
  tab.press("k")
  wait(1s)
  expect tab.count(css(".knot")) == 1
  tab.press("?")
  expect tab.is_visible("How a web grows")
}
