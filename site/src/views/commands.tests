import test_tabs { css, wait }
import ../testing/forecasts { foresee }
import ../testing/readings { census, specks_on_card }
import ../testing/visits { drag, jump_to, visit }

with test_tabs

test "the keys step through the knots from the largest, and run the clock" {
  set_time_limit(12m)
  sizes = foresee(40).1.knots.map(knot => knot.size).sorted().reversed()
  tab = visit()
  tab.press("k")
  jump_to(tab, 40)
  for size in sizes[..2] {
    tab.press("k")
    wait(500ms)
    expect specks_on_card(tab) == size
  }

  tab.press("escape")
  expect tab.count(css(".knot")) == 0
  tab.press("p")
  expect tab.is_visible("Pause")
  tab.press("b")
  wait(1s)
  expect tab.value("Time") == "0"
}

test "K does nothing while there are no knots, and goes from the smallest back to the largest" {
  set_time_limit(12m)
  tab = visit()
  jump_to(tab, 17)
  tab.press("k")
  wait(1s)
  expect census(tab)[1] == "0" and tab.count(css(".knot")) == 0

  jump_to(tab, 19)
  expect census(tab)[1] == "2"
  for (name, specks) in [("Belaria", 75), ("Alana", 58), ("Belaria", 75)] {
    tab.press("k")
    wait(1s)
    expect tab.texts(css(".knot h2, .knot p"))
      == [name, "{specks} specks at 876 million years. It grew without a merger."]
  }
}

test "Ctrl+Z undoes a smudge only at the start" {
  set_time_limit(12m)
  tab = visit()
  drag(tab, (150, 200), (850, 220))
  jump_to(tab, 40)
  expect census(tab) == ["131,072", "174", "4"]
  tab.press("ctrl+z")
  wait(3s)
  expect tab.value("Time") == "40" and census(tab) == ["131,072", "174", "4"]

  jump_to(tab, 0)
  expect tab.is_enabled("Undo")
  tab.press("ctrl+z")
  expect tab.is_disabled("Undo")
  jump_to(tab, 40)
  expect census(tab) == ["131,072", "154", "2"]
}
