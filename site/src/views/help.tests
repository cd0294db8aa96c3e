import test_tabs { css, wait }
import ../visits { census, drag, foresee, jump_to, visit }

with test_tabs

test "the keys step through the knots from the largest, and run the clock" {
  set_time_limit(12m)
  sizes = foresee(40).1.knots.map(knot => knot.size).sorted().reversed()
  tab = visit()
  tab.press("k")
  jump_to(tab, 40)
  for size in sizes[..2] {
    tab.press("k")
    wait(500ms)
    expect tab.texts(css(".knot p"))[0].starts_with("{size} specks")
  }

  tab.press("escape")
  expect tab.count(css(".knot")) == 0
  tab.press("p")
  expect tab.is_visible("Pause")
  tab.press("b")
  wait(1s)
  expect tab.value("Time") == "0"
}

test "K does nothing while there are no knots, and goes from the smallest back to the largest" {
  set_time_limit(12m)
  tab = visit()
  jump_to(tab, 17)
  tab.press("k")
  wait(1s)
  expect census(tab)[1] == "0" and tab.count(css(".knot")) == 0

  jump_to(tab, 19)
  expect census(tab)[1] == "2"
  for (name, specks) in [("Belaria", 75), ("Alana", 58), ("Belaria", 75)] {
    tab.press("k")
    wait(1s)
    expect tab.texts(css(".knot h2, .knot p"))
      == [name, "{specks} specks at 876 million years. It grew without a merger."]
  }
}

test "Ctrl+Z undoes a smudge only at the start" {
  set_time_limit(12m)
  tab = visit()
  drag(tab, (150, 200), (850, 220))
  jump_to(tab, 40)
  expect census(tab) == ["131,072", "174", "4"]
  tab.press("ctrl+z")
  wait(3s)
  expect tab.value("Time") == "40" and census(tab) == ["131,072", "174", "4"]

  jump_to(tab, 0)
  expect tab.is_enabled("Undo")
  tab.press("ctrl+z")
  expect tab.is_disabled("Undo")
  jump_to(tab, 40)
  expect census(tab) == ["131,072", "154", "2"]
}

test "the help can start the tour, and then gets out of the way" {
  set_time_limit(12m)
  tab = visit()
  tab.click("About this exhibit")
  expect tab.is_visible("Choose the next largest knot")
  tab.click("Watch the tour")
  expect tab.is_visible("Touch anywhere to take over")
  expect not tab.is_visible("Choose the next largest knot")
}

test "the help explains gravity, tries and arrows, and opens at its title on a phone" {
  set_time_limit(12m)
  tab = visit(390, 800)
  tab.click("About this exhibit")
  expect tab.has_text(css("dialog"), "that's a try") and tab.has_text(css("dialog"), "their tails")
  expect tab.has_text(css("dialog"), "set Gravity to Half or Double")
  sheet = tab.bounding_box(css("dialog"))
  (title, close) = (tab.bounding_box(css("dialog h2")), tab.bounding_box("Close"))
  expect 0.0 <= sheet.y <= title.y and close.y + close.height <= sheet.y + sheet.height <= 800.0
  tab.click("Close")
  expect tab.count(css("dialog")) == 0
}

test "the help can be seen in a narrow window, though a card has taken the heading's place" {
  set_time_limit(12m)
  tab = visit(390, 800)
  jump_to(tab, 25)
  tab.press("k")
  wait(1s)
  expect tab.count(css(".knot")) == 1
  tab.press("?")
  expect tab.is_visible("How a web grows")
}
