import test_tabs
import ../testing/readings
import ../testing/visits { choose_shape, drag, jump_to, listed_tries, try_at, visit }

with test_tabs

test "each caption lasts from its first tick to its last" {
  set_time_limit(12m)
  tab = visit()
  for (first, last, opening) in [
    (1, 24, "Space expands"),
    (25, 59, "Matter drains"),
    (60, 109, "Knots grow"),
    (110, 159, "The knots slide"),
    (160, 160, "This is today's cosmic web"),
  ] {
    for tick in [first, last] {
      jump_to(tab, tick)
      expect readings.caption(tab).starts_with(opening)
    }
  }
}

test "once None is chosen, the caption has no advice or score, and no try is made" {
  set_time_limit(12m)
  tab = visit()
  try_at(tab, "Heart")
  choose_shape(tab, "None")
  expect readings.caption(tab)
    == "The young universe is an almost even mist. Smudge it, then start the clock."

  drag(tab, (150, 200), (850, 220))
  expect tab.is_enabled("Undo")
  jump_to(tab, 160)
  expect readings.caption(tab)
    == "This is today's cosmic web. Touch a knot to see where it came from."
  expect listed_tries(tab) == ["Try 1 Heart 31% Best"]
}
