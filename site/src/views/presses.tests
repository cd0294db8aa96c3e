// Tests of stray presses.
import test_tabs { BoundingBox, BrowserTab, becomes_true, css, role, wait }
import ../mist/shapes { Shape }
import ../testing/readings { caption, census, middle_of, named_gravity }
import ../testing/visits {
  Pointer, choose_shape, choose_try, click_at, drag, jump_to, listed_tries, tap_at, try_at, visit,
}

with test_tabs

// The second press of a double one, after a try or a shape is chosen.

test "a double click on a shape chooses it, and leaves the mist alone" {
  set_time_limit(12m)
  tab = visit()
  tab.click("Grow a shape")
  tab.double_click("Heart")
  expect tab.is_disabled("Undo") and tab.value("Time") == "0"
  jump_to(tab, 160)
  expect caption(tab).starts_with("The web covers 31% of the heart, 34 of its 109 dots.")
}

test "a double tap on a try grows its own universe again, and a later tap smudges as usual" {
  set_time_limit(12m)
  tab = visit(390, 800, has_touch: true)
  choose_shape(tab, "Star")
  jump_to(tab, 160)
  tab.tap("Tries")
  at = middle_of(tab.bounding_box(role(:menuitem)))
  tap_at(tab, at)
  wait(170ms)
  tap_at(tab, at)
  expect tab.is_disabled(role(:button, "Undo"))
  jump_to(tab, 160)
  expect census(tab) == ["131,072", "336", "84"] and listed_tries(tab) == ["Try 1 Star 27% Best"]

  choose_try(tab, 1)
  wait(1s)
  tap_at(tab, (195, 400))
  expect tab.is_enabled(role(:button, "Undo"))
}

const items = "[role^=menuitem]"

// In these windows the lists lie over the sky, the tools and the clock's slider.
test "a quick second press on any try or shape does nothing, whatever lay under the list" {
  set_time_limit(48m)
  (width, height) = each((360, 550), (660, 360))
  tab = visit(width, height, has_touch: true)
  for shape in Shape.all { try_at(tab, shape.label) }
  for (menu, count) in [("Tries", 4), ("Grow a shape", 5)] {
    for row in 0..count {
      for pointer in Pointer.all {
        tab.click(menu)
        wait(500ms)
        item = tab.bounding_boxes(css(items))[row]
        (x, y) = (item.x.to_int_clamped() + 40, middle_of(item).1)
        drag(tab, (x, y), (x, y), pointer: pointer)
        chosen = tab.screen()
        expect tab.count(css(items)) == 0

        (delay, miss, held_for, slide) =
          [(0ms, 0, 0ms, 0), (450ms, 16, 750ms, 0), (170ms, -16, 0ms, 30)][row % 3]
        wait(delay)
        from = (x + miss, y + miss)
        drag(tab, from, (from.0 - slide, from.1), pointer: pointer, held_for: held_for)
        wait(750ms)
        expect tab.screen() == chosen and tab.is_disabled(role(:button, "Undo"))
      }
    }
  }
}

fn smudges_after_choosing(tab: BrowserTab, pointer: Pointer, delay: Duration, miss: Int) -> Bool {
  tab.click("Grow a shape")
  (x, y) = middle_of(tab.bounding_box("Heart"))
  drag(tab, (x, y), (x, y), pointer: pointer)
  wait(delay)
  drag(tab, (x, y - miss), (x, y - miss), pointer: pointer)
  is_smudged = tab.is_enabled("Undo")
  tab.press("ctrl+z")
  wait(750ms)
  is_smudged
}

test "a second press acts as usual if it's over half a second later, or over a fingertip away" {
  set_time_limit(12m)
  tab = visit(has_touch: true)
  for pointer in Pointer.all {
    expect smudges_after_choosing(tab, pointer, 520ms, 0)
    expect smudges_after_choosing(tab, pointer, 100ms, 26)
    expect not smudges_after_choosing(tab, pointer, 480ms, 22)
  }
}

// The press that ends the tour.

test "a click that takes over from the tour's drawing leaves the visitor's mist one Undo away" {
  set_time_limit(12m)
  tab = visit()
  tab.click("Double")
  expect becomes_true(4m, () => named_gravity(tab) == [])
  wait(5s)
  click_at(tab, (850, 300))
  tab.click("Undo")
  expect tab.is_disabled("Undo")
  jump_to(tab, 160)
  expect census(tab) == ["131,072", "336", "84"]
}

type Takeover = drag_on_sky | space | tap_on_words

test "taking over when the tour has traced a knot back changes nothing, and the next touch does" {
  set_time_limit(12m)
  tab = visit(390, 800, has_touch: true)
  tab.focus(css("canvas"))
  expect becomes_true(3m, () => tab.is_visible("Watch it form") and tab.value("Time") == "0")
  wait(1s)
  match each(Takeover.all) {
    :drag_on_sky => {
      tab.finger_down(css("canvas"), 195.0, 450.0)
      tab.finger_move(css("canvas"), 275.0, 450.0)
      tab.finger_up()
    }
    :space => tab.press("space")
    :tap_on_words => {
      tab.finger_down(css(".touring"), 200.0, 20.0)
      tab.finger_up()
    }
  }

  wait(1s)
  expect not tab.is_visible("Touch anywhere to take over") and tab.is_disabled("Undo")
  expect tab.texts(css(".toolbox [aria-pressed=true]")) == ["Gather", "Ours"]
  expect tab.texts(css(".knot h2")) == ["Isena"] and tab.is_visible(css(".rivers"))
  tap_at(tab, (195, 450))
  expect tab.is_enabled("Undo")
}

// The tour lingers for three seconds where its clock is stopped.
fn hold_tour_at_start(tab: BrowserTab) {
  tab.press("?")
  tab.click("Watch the tour")
  wait(250ms)
  tab.type("Time", "0")
  wait(250ms)
  expect tab.is_visible("Touch anywhere to take over") and tab.is_visible("Start the clock")
}

test "no way of taking over, on the sky or where a control will appear, does any more than that" {
  set_time_limit(48m)
  (width, height, tool) = each((390, 800, "Spread"), (1000, 700, "Thumb"))
  tab = visit(width, height, has_touch: true)
  try_at(tab, "Bow")
  tab.click(tool)
  places = tab.bounding_boxes(css("canvas, .toolbox button, .tries")).map(middle_of)
  for pointer in Pointer.all {
    for k, at in places {
      for (held_for, slide) in [(0ms, 0), (750ms, (k + 1) % 2 * 40)] {
        hold_tour_at_start(tab)
        drag(tab, at, (at.0 - slide, at.1), pointer: pointer, held_for: held_for)
        expect_just_a_takeover(tab, tool)
      }
    }
  }

  for (held_for, slides) in [(0ms, false), (750ms, true)] {
    hold_tour_at_start(tab)
    tab.focus(css("canvas"))
    tab.key_down("space")
    wait(held_for)
    tab.key_repeat("space")
    if slides { tab.press("left") }
    tab.key_up("space")
    expect_just_a_takeover(tab, tool)
  }
}

fn expect_just_a_takeover(tab: BrowserTab, tool: Str) {
  expect tab.texts(css(".toolbox [aria-pressed=true]")) == [tool, "Ours"]
  expect tab.is_disabled("Undo") and tab.count(css("[role=menu]")) == 0
  expect caption(tab).starts_with("The young universe")
}

// A control that moved would be gone from under the finger by the time that it was lifted.
test "the controls that show during the tour stay put when it ends, and work at once" {
  set_time_limit(12m)
  tab = visit(has_touch: true)
  tab.click("Double")
  try_at(tab, "Bow")
  for (width, height) in [(390, 800), (667, 375), (1000, 700)] {
    tab.resize(width, height)
    hold_tour_at_start(tab)
    tab.tap("Start the clock")
    expect tab.is_visible("Pause") and not tab.is_visible("Touch anywhere to take over")

    tab.press("?")
    tab.click("Watch the tour")
    tab.type("Time", "40")
    expect becomes_true(10s, () => tab.is_visible("Let go"))
    controls = css(".knot button, .timeline button")
    before: List<BoundingBox> = tab.bounding_boxes(controls)
    tab.finger_down("Let go", 10.0, 10.0)
    expect tab.bounding_boxes(controls) == before
    tab.finger_up()
    expect tab.count(css(".knot")) == 0
  }
}
