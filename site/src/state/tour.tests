import test_tabs { BrowserTab, becomes_true, css, wait }
import ../testing/readings { census, chosen_gravity, named_gravity }
import ../testing/visits { click_at, drag, jump_to, outcome, visit }

with test_tabs

test "left alone, the page grows a web, traces a knot and starts another, until someone touches it" {
  set_time_limit(12m)
  tab = visit()
  wait(55s)
  expect tab.value("Time") == "0" and not tab.is_visible("Touch anywhere to take over")
  wait(6s)
  expect tab.is_visible("Touch anywhere to take over")

  wait(45s)
  expect tab.has_text(css(".knot p"), "specks at 13.8 billion years")
  wait(14s)
  expect tab.value("Time") == "0" and tab.is_visible("Watch it form")
  expect becomes_true(40s, () => tab.is_visible("Pause"))
  expect tab.count(css(".knot")) == 0

  click_at(tab, (500, 350))
  expect not tab.is_visible("Touch anywhere to take over")
}

test "moving the mouse puts the tour off but doesn't end it, and turning the wheel does" {
  set_time_limit(12m)
  tab = visit()
  wait(40s)
  tab.point_at(css("canvas"), 300.0, 300.0)
  wait(55s)
  expect not tab.is_visible("Touch anywhere to take over")
  wait(10s)
  expect tab.is_visible("Touch anywhere to take over")

  tab.point_at(css("canvas"), 600.0, 350.0)
  expect tab.is_visible("Touch anywhere to take over")
  tab.scroll_by(css("canvas"), 0.0, -100.0)
  expect not tab.is_visible("Touch anywhere to take over")
}

test "with reduced motion, the tour begins only when it's asked for" {
  set_time_limit(12m)
  tab = visit()
  tab.set_reduced_motion(true)
  wait(130s)
  expect not tab.is_visible("Touch anywhere to take over") and tab.value("Time") == "0"
  tab.click("About this exhibit")
  tab.click("Watch the tour")
  expect tab.is_visible("Touch anywhere to take over") and tab.is_visible("Pause")
}

// Each of the tour's rounds begins by running the clock, and ends with a new drawing.
fn wait_for_drawings(tab: BrowserTab, count: Int) {
  for _ in 0..=count {
    expect becomes_true(2m, () => not tab.is_visible("Pause"))
    expect becomes_true(2m, () => tab.is_visible("Pause"))
  }
}

test "the visitor's mist is one Undo away, though the tour has drawn several of its own" {
  set_time_limit(12m)
  tab = visit()
  untouched = outcome(tab)
  drag(tab, (150, 200), (850, 220))
  drawn = outcome(tab)
  expect drawn != untouched

  wait_for_drawings(tab, 2)
  tab.press("b")
  expect outcome(tab) != drawn
  tab.click("Undo")
  expect outcome(tab) == drawn
}

test "a tour that's cut short in the middle of a drawing takes just one of Undo's 50 steps" {
  set_time_limit(12m)
  tab = visit()
  untouched = outcome(tab)
  tab.click("Fresh mist")
  for k in 0..48 { click_at(tab, (150 + 14 * k, 200)) }

  // The tour lingers for three seconds before it draws, and a heart takes four.
  expect becomes_true(3m, () => tab.is_visible("Watch it form"))
  expect becomes_true(1m, () => tab.count(css(".knot")) == 0)
  expect becomes_true(1m, () => tab.value("Time") == "0")
  wait(5s)
  tab.press("b")
  for _ in 0..50 { tab.click("Undo") }
  expect tab.is_disabled("Undo") and outcome(tab) == untouched
}

test "the tour runs the visitor's mist under their gravity, and returns to Ours to draw its own" {
  set_time_limit(12m)
  tab = visit()
  tab.click("Double")
  expect becomes_true(3m, () => tab.is_visible("Trace it back"))
  expect named_gravity(tab) == ["Double gravity"] and census(tab) == ["131,072", "212", "306"]
  expect becomes_true(2m, () => tab.is_visible("Pause"))
  expect named_gravity(tab) == []

  tab.press("b")
  wait(1s)
  tab.click("Undo")
  expect chosen_gravity(tab) == ["Ours"]
  jump_to(tab, 160)
  expect census(tab) == ["131,072", "336", "84"]
}
