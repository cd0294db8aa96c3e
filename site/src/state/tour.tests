import test_tabs { BoundingBox, BrowserTab, becomes_true, css, wait }
import ../visits {
  Press, caption, census, chosen_gravity, drag, jump_to, middle_of, named_gravity, outcome, press,
  tap, touch, try_at, visit,
}

with test_tabs

test "left alone, the page grows a web, traces a knot and starts another, until someone touches it" {
  set_time_limit(12m)
  tab = visit()
  wait(55s)
  expect tab.value("Time") == "0" and not tab.is_visible("Touch anywhere to take over")
  wait(6s)
  expect tab.is_visible("Touch anywhere to take over")

  wait(45s)
  expect tab.has_text(css(".knot p"), "specks at 13.8 billion years")
  wait(14s)
  expect tab.value("Time") == "0" and tab.is_visible("Watch it form")
  expect becomes_true(40s, () => tab.is_visible("Pause"))
  expect tab.count(css(".knot")) == 0

  tap(tab, (500, 350))
  expect not tab.is_visible("Touch anywhere to take over")
}

test "moving the mouse puts the tour off but doesn't end it, and turning the wheel does" {
  set_time_limit(12m)
  tab = visit()
  wait(40s)
  tab.point_at(css("canvas"), 300.0, 300.0)
  wait(55s)
  expect not tab.is_visible("Touch anywhere to take over")
  wait(10s)
  expect tab.is_visible("Touch anywhere to take over")

  tab.point_at(css("canvas"), 600.0, 350.0)
  expect tab.is_visible("Touch anywhere to take over")
  tab.scroll_by(css("canvas"), 0.0, -100.0)
  expect not tab.is_visible("Touch anywhere to take over")
}

test "with reduced motion, the tour begins only when it's asked for" {
  set_time_limit(12m)
  tab = visit()
  tab.set_reduced_motion(true)
  wait(130s)
  expect not tab.is_visible("Touch anywhere to take over") and tab.value("Time") == "0"
  tab.click("About this exhibit")
  tab.click("Watch the tour")
  expect tab.is_visible("Touch anywhere to take over") and tab.is_visible("Pause")
}

// Each of the tour's rounds begins by running the clock, and ends with a new drawing.
fn wait_for_drawings(tab: BrowserTab, count: Int) {
  for _ in 0..=count {
    expect becomes_true(2m, () => not tab.is_visible("Pause"))
    expect becomes_true(2m, () => tab.is_visible("Pause"))
  }
}

test "the visitor's mist is one Undo away, though the tour has drawn several of its own" {
  set_time_limit(12m)
  tab = visit()
  untouched = outcome(tab)
  drag(tab, (150, 200), (850, 220))
  drawn = outcome(tab)
  expect drawn != untouched

  wait_for_drawings(tab, 2)
  tab.press("b")
  expect outcome(tab) != drawn
  tab.click("Undo")
  expect outcome(tab) == drawn
}

test "a tour that's cut short in the middle of a drawing takes just one of Undo's 50 steps" {
  set_time_limit(12m)
  tab = visit()
  untouched = outcome(tab)
  tab.click("Fresh mist")
  for k in 0..48 { tap(tab, (150 + 14 * k, 200)) }

  // The tour lingers for three seconds before it draws, and a heart takes four.
  expect becomes_true(3m, () => tab.is_visible("Watch it form"))
  expect becomes_true(1m, () => tab.count(css(".knot")) == 0)
  expect becomes_true(1m, () => tab.value("Time") == "0")
  wait(5s)
  tab.press("b")
  for _ in 0..50 { tab.click("Undo") }
  expect tab.is_disabled("Undo") and outcome(tab) == untouched
}

test "the tour runs the visitor's mist under their gravity, and returns to Ours to draw its own" {
  set_time_limit(12m)
  tab = visit()
  tab.click("Double")
  expect becomes_true(3m, () => tab.is_visible("Trace it back"))
  expect named_gravity(tab) == ["Double gravity"] and census(tab) == ["131,072", "212", "306"]
  expect becomes_true(2m, () => tab.is_visible("Pause"))
  expect named_gravity(tab) == []

  tab.press("b")
  wait(1s)
  tab.click("Undo")
  expect chosen_gravity(tab) == ["Ours"]
  jump_to(tab, 160)
  expect census(tab) == ["131,072", "336", "84"]
}

test "a click that takes over from the tour's drawing leaves the visitor's mist one Undo away" {
  set_time_limit(12m)
  tab = visit()
  tab.click("Double")
  expect becomes_true(4m, () => named_gravity(tab) == [])
  wait(5s)
  tap(tab, (850, 300))
  tab.click("Undo")
  expect tab.is_disabled("Undo")
  jump_to(tab, 160)
  expect census(tab) == ["131,072", "336", "84"]
}

type Takeover = drag_on_sky | space | tap_on_words

test "taking over when the tour has traced a knot back changes nothing, and the next touch does" {
  set_time_limit(12m)
  tab = visit(390, 800, has_touch: true)
  tab.focus(css("canvas"))
  expect becomes_true(3m, () => tab.is_visible("Watch it form") and tab.value("Time") == "0")
  wait(1s)
  match each(Takeover.all) {
    :drag_on_sky => {
      tab.finger_down(css("canvas"), 195.0, 450.0)
      tab.finger_move(css("canvas"), 275.0, 450.0)
      tab.finger_up()
    }
    :space => tab.press("space")
    :tap_on_words => {
      tab.finger_down(css(".touring"), 200.0, 20.0)
      tab.finger_up()
    }
  }

  wait(1s)
  expect not tab.is_visible("Touch anywhere to take over") and tab.is_disabled("Undo")
  expect tab.texts(css(".toolbox [aria-pressed=true]")) == ["Gather", "Ours"]
  expect tab.texts(css(".knot h2")) == ["Isena"] and tab.is_visible(css(".rivers"))
  touch(tab, (195, 450))
  expect tab.is_enabled("Undo")
}

// The tour lingers for three seconds where its clock is stopped.
fn hold_tour_at_start(tab: BrowserTab) {
  tab.press("?")
  tab.click("Watch the tour")
  wait(250ms)
  tab.type("Time", "0")
  wait(250ms)
  expect tab.is_visible("Touch anywhere to take over") and tab.is_visible("Start the clock")
}

test "no way of taking over, on the sky or where a control will appear, does any more than that" {
  set_time_limit(48m)
  (width, height, tool) = each((390, 800, "Spread"), (1000, 700, "Thumb"))
  tab = visit(width, height, has_touch: true)
  try_at(tab, "Bow")
  tab.click(tool)
  places = tab.bounding_boxes(css("canvas, .toolbox button, .tries")).map(middle_of)
  for how in Press.all {
    for k, at in if how == :by_space { places[..1] } else { places } {
      for (held_for, slide) in [(0ms, 0.0), (750ms, F64((k + 1) % 2 * 40))] {
        hold_tour_at_start(tab)
        press(tab, how, at, held_for, slide)
        expect tab.texts(css(".toolbox [aria-pressed=true]")) == [tool, "Ours"]
        expect tab.is_disabled("Undo") and tab.count(css("[role=menu]")) == 0
        expect caption(tab).starts_with("The young universe")
      }
    }
  }
}

// A control that moved would be gone from under the finger by the time that it was lifted.
test "the controls that show during the tour stay put when it ends, and work at once" {
  set_time_limit(12m)
  tab = visit(has_touch: true)
  tab.click("Double")
  try_at(tab, "Bow")
  for (width, height) in [(390, 800), (667, 375), (1000, 700)] {
    tab.resize(width, height)
    hold_tour_at_start(tab)
    tab.tap("Start the clock")
    expect tab.is_visible("Pause") and not tab.is_visible("Touch anywhere to take over")

    tab.press("?")
    tab.click("Watch the tour")
    tab.type("Time", "40")
    expect becomes_true(10s, () => tab.is_visible("Let go"))
    controls = css(".knot button, .timeline button")
    before: List<BoundingBox> = tab.bounding_boxes(controls)
    tab.finger_down("Let go", 10.0, 10.0)
    expect tab.bounding_boxes(controls) == before
    tab.finger_up()
    expect tab.count(css(".knot")) == 0
  }
}
