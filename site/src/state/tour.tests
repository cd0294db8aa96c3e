import test_tabs { BrowserTab, becomes_true, css, wait }
import ../visits {
  census, chosen_gravity, drag, jump_to, named_gravity, outcome, tap, touch, visit,
}

with test_tabs

test "left alone, the page grows a web, traces a knot and starts another, until someone touches it" {
  set_time_limit(12m)
  tab = visit()
  wait(55s)
  expect tab.value("Time") == "0" and not tab.is_visible("Touch anywhere to take over")
  wait(6s)
  expect tab.is_visible("Touch anywhere to take over")

  wait(45s)
  expect tab.has_text(css(".knot p"), "specks at 13.8 billion years")
  wait(14s)
  expect tab.value("Time") == "0" and tab.is_visible("Watch it form")
  expect becomes_true(40s, () => tab.is_visible("Pause"))
  expect tab.count(css(".knot")) == 0

  tap(tab, (500, 350))
  expect not tab.is_visible("Touch anywhere to take over")
}

// Each of the tour's rounds begins by running the clock, and ends with a new drawing.
fn wait_for_drawings(tab: BrowserTab, count: Int) {
  for _ in 0..=count {
    expect becomes_true(2m, () => not tab.is_visible("Pause"))
    expect becomes_true(2m, () => tab.is_visible("Pause"))
  }
}

test "the visitor's mist is one Undo away, though the tour has drawn several of its own" {
  set_time_limit(12m)
  tab = visit()
  untouched = outcome(tab)
  drag(tab, (150, 200), (850, 220))
  drawn = outcome(tab)
  expect drawn != untouched

  wait_for_drawings(tab, 2)
  tab.press("b")
  expect outcome(tab) != drawn
  tab.click("Undo")
  expect outcome(tab) == drawn
}

test "a tour that's cut short in the middle of a drawing takes just one of Undo's 50 steps" {
  set_time_limit(12m)
  tab = visit()
  untouched = outcome(tab)
  tab.click("Fresh mist")
  for k in 0..48 { tap(tab, (150 + 14 * k, 200)) }

  // The tour lingers for three seconds before it draws, and a heart takes four.
  expect becomes_true(3m, () => tab.is_visible("Watch it form"))
  expect becomes_true(1m, () => tab.count(css(".knot")) == 0)
  expect becomes_true(1m, () => tab.value("Time") == "0")
  wait(5s)
  tab.press("b")
  for _ in 0..50 { tab.click("Undo") }
  expect tab.is_disabled("Undo") and outcome(tab) == untouched
}

test "the tour runs the visitor's mist under their gravity, and returns to Ours to draw its own" {
  set_time_limit(12m)
  tab = visit()
  tab.click("Double")
  expect becomes_true(3m, () => tab.is_visible("Trace it back"))
  expect named_gravity(tab) == ["Double gravity"] and census(tab) == ["131,072", "212", "306"]
  expect becomes_true(2m, () => tab.is_visible("Pause"))
  expect named_gravity(tab) == []

  tab.press("b")
  wait(1s)
  tab.click("Undo")
  expect chosen_gravity(tab) == ["Ours"]
  jump_to(tab, 160)
  expect census(tab) == ["131,072", "336", "84"]
}

test "a click that takes over from the tour's drawing leaves the visitor's mist one Undo away" {
  set_time_limit(12m)
  tab = visit()
  tab.click("Double")
  expect becomes_true(4m, () => named_gravity(tab) == [])
  wait(5s)
  tap(tab, (850, 300))
  tab.click("Undo")
  expect tab.is_disabled("Undo")
  jump_to(tab, 160)
  expect census(tab) == ["131,072", "336", "84"]
}

type Takeover = drag_on_sky | space | tap_on_words

test "taking over when the tour has traced a knot back changes nothing, and the next touch does" {
  set_time_limit(12m)
  tab = visit(390, 800, has_touch: true)
  tab.focus(css("canvas"))
  expect becomes_true(3m, () => tab.is_visible("Watch it form") and tab.value("Time") == "0")
  wait(1s)
  match each(Takeover.all) {
    :drag_on_sky => {
      tab.finger_down(css("canvas"), 195.0, 450.0)
      tab.finger_move(css("canvas"), 275.0, 450.0)
      tab.finger_up()
    }
    :space => tab.press("space")
    :tap_on_words => {
      tab.finger_down(css(".touring"), 200.0, 20.0)
      tab.finger_up()
    }
  }

  wait(1s)
  expect not tab.is_visible("Touch anywhere to take over") and tab.is_disabled("Undo")
  expect tab.texts(css(".toolbox [aria-pressed=true]")) == ["Gather", "Ours"]
  expect tab.texts(css(".knot h2")) == ["Isena"] and tab.is_visible(css(".rivers"))
  touch(tab, (195, 450))
  expect tab.is_enabled("Undo")
}
