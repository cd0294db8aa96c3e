import random
import test_tabs { BrowserTab, css, wait }
import ../testing/forecasts { fitted_pixel_of, foresee, pixel_of }
import ../testing/readings { brightness, census, look, middle_of, specks_on_card }
import ../testing/visits { click_at, drag, jump_to, visit }

with test_tabs

// The mean brightness along a line that runs 80 pixels to the right.
fn line_brightness(tab: BrowserTab, x: Int, y: Int) -> Int {
  List.filled_by(10, k => brightness(tab, (x + 8 * k, y))).sum() / 10
}

test "gathering brightens the mist under the pointer, spreading dims it, and both can be undone" {
  set_time_limit(12m)
  tab = visit()
  look(tab)
  (upper, lower, far) =
    (line_brightness(tab, 180, 220), line_brightness(tab, 180, 460), line_brightness(tab, 740, 220))

  drag(tab, (160, 220), (280, 220))
  tab.click("Spread")
  drag(tab, (160, 460), (280, 460))
  look(tab)
  expect line_brightness(tab, 180, 220) > upper + 30
  expect line_brightness(tab, 180, 460) < lower - 20
  expect (line_brightness(tab, 740, 220) - far).abs() < 3

  tab.click("Undo")
  tab.click("Undo")
  look(tab)
  expect (line_brightness(tab, 180, 220), line_brightness(tab, 180, 460)) == (upper, lower)
  expect tab.is_disabled("Undo")
}

test "two fingers smudge at once, each along its own line" {
  set_time_limit(12m)
  tab = visit(has_touch: true)
  look(tab)
  before = [220, 300, 380].map(y => line_brightness(tab, 180, y))

  tab.finger_down(css("canvas"), 160.0, 220.0, finger: 1)
  tab.finger_down(css("canvas"), 160.0, 380.0, finger: 2)
  tab.finger_move(css("canvas"), 280.0, 220.0, finger: 1)
  tab.finger_move(css("canvas"), 280.0, 380.0, finger: 2)
  look(tab)
  expect line_brightness(tab, 180, 220) > before[0] + 30
  expect (line_brightness(tab, 180, 300) - before[1]).abs() < 5
  expect line_brightness(tab, 180, 380) > before[2] + 30
}

test "a knot that's dragged out of one edge comes in at the opposite one, and the wheel zooms on it" {
  set_time_limit(12m)
  (_, snapshot) = foresee(60)
  largest = snapshot.knots.max_by(knot => knot.size) else panic("no knots")
  (x, y) = pixel_of(largest.center, 60)
  tab = visit()
  jump_to(tab, 60)

  // Space is now 915 pixels wide, so the last three drags take the knot once round it.
  drag(tab, (x, y), (500, 350))
  for _ in 0..3 { drag(tab, (200, 400), (505, 400)) }
  look(tab)
  expect brightness(tab, (500, 350)) > 600
  small = bright_points_around(tab, 500, 350)

  // A test's wheel turns over the middle of the canvas.
  for _ in 0..4 { tab.scroll_by(css("canvas"), 0.0, -100.0) }
  look(tab)
  expect brightness(tab, (500, 350)) > 600 and bright_points_around(tab, 500, 350) > 2 * small

  tab.click("See all of space")
  wait(4s)
  look(tab)
  fitted = fitted_pixel_of(largest.center, 60, (1000, 700))
  expect brightness(tab, fitted) > 600 and tab.is_disabled("See all of space")
}

fn bright_points_around(tab: BrowserTab, x: Int, y: Int) -> Int {
  List
    .filled_by(81, k => brightness(tab, (x - 16 + k % 9 * 4, y - 16 + k / 9 * 4)))
    .count(seen => seen > 550)
}

test "a stroke that's undone partway leaves no mark" {
  set_time_limit(12m)
  tab = visit()
  look(tab)
  before = line_brightness(tab, 180, 220)
  tab.point_at(css("canvas"), 130.0, 220.0)
  tab.pointer_down()
  tab.press("ctrl+z")
  tab.point_at(css("canvas"), 280.0, 220.0)
  tab.pointer_up()
  look(tab)
  expect tab.is_disabled("Undo") and line_brightness(tab, 180, 220) == before
}

test "whatever two fingers and Undo do at once, undoing it all brings back the first mist" {
  set_time_limit(12m)
  tab = visit(has_touch: true)
  look(tab)
  before = [220, 300].map(y => line_brightness(tab, 180, y))

  var rng = random.new(1), is_down = [false, false]
  for _ in 0..60 {
    finger = rng.below(2)
    (x, y) = (F64(160 + rng.below(120)), F64(220 + 80 * finger))
    match (rng.below(5), is_down[finger]) {
      (0 | 1, _) => tab.press("ctrl+z")
      (_, false) => {
        tab.finger_down(css("canvas"), x, y, finger: finger + 1)
        is_down[finger] = true
      }
      (2, true) => {
        tab.finger_up(finger: finger + 1)
        is_down[finger] = false
      }
      else => tab.finger_move(css("canvas"), x, y, finger: finger + 1)
    }
  }

  while not tab.is_disabled("Undo") { tab.press("ctrl+z") }
  look(tab)
  expect [220, 300].map(y => line_brightness(tab, 180, y)) == before
}

test "someone with only a keyboard can smudge the mist, and slide and zoom the view" {
  set_time_limit(12m)
  tab = visit()
  tab.press("tab")
  tab.press("space")
  expect not tab.is_disabled("Undo")

  for key in ["left", "+"] {
    expect tab.is_disabled("See all of space")
    tab.press_in(css("canvas"), key)
    expect not tab.is_disabled("See all of space")
    tab.press_in("See all of space", "enter")
    wait(4s)
  }
}

test "with each tool, Space does what a tap in the middle of the window does" {
  set_time_limit(12m)
  tab = visit()
  tab.click("Fresh mist")
  for tool in ["Gather", "Spread", "Thumb"] {
    tab.click(tool)
    click_at(tab, (500, 350))
    look(tab)
    tapped = line_brightness(tab, 460, 350)
    tab.click("Undo")
    tab.press_in(css("canvas"), "space")
    look(tab)
    expect line_brightness(tab, 460, 350) == tapped
    tab.click("Undo")
  }
}

test "holding Space draws along the way that the arrows go, until it's let go" {
  set_time_limit(12m)
  tab = visit()
  tab.click("Fresh mist")
  look(tab)
  before = [340, 520].map(x => line_brightness(tab, x, 350))

  // Each press slides the view by 17.5 pixels.
  tab.focus(css("canvas"))
  tab.key_down("space")
  for _ in 0..6 { tab.press("right") }
  tab.key_up("space")
  for _ in 0..16 { tab.press("left") }
  for _ in 0..10 { tab.press("right") }
  look(tab)
  expect (line_brightness(tab, 340, 350) - before[0]).abs() < 5
  expect line_brightness(tab, 520, 350) > before[1] + 30
}

test "Space chooses the knot that has been slid to the middle" {
  set_time_limit(12m)
  knot = foresee(30).1.knots.max_by(it => it.size) else panic("no knots")
  tab = visit()
  jump_to(tab, 30)
  drag(tab, pixel_of(knot.center, 30), (500, 350))
  tab.press_in(css("canvas"), "space")
  wait(1s)
  expect specks_on_card(tab) == knot.size
}

test "Slide only moves the view, and a right click with Gather leaves the mist alone" {
  set_time_limit(12m)
  tab = visit()
  tab.click("Slide")
  drag(tab, (300, 300), (600, 350))
  click_at(tab, (500, 350))
  tab.press_in(css("canvas"), "space")
  expect tab.is_enabled("See all of space") and tab.is_disabled("Undo")

  tab.click("Gather")
  tab.right_click(css("canvas"))
  expect tab.is_disabled("Undo")
  jump_to(tab, 160)
  expect census(tab) == ["131,072", "336", "84"]
}

// The mean brightness along a line that runs 60 pixels down.
fn column_brightness(tab: BrowserTab, x: Int, y: Int) -> Int {
  List.filled_by(10, k => brightness(tab, (x, y + 6 * k))).sum() / 10
}

test "a stroke follows a pointer that's gone onto a panel, and ends when it's let go there" {
  set_time_limit(12m)
  tab = visit()
  (x, y) = middle_of(tab.bounding_box(css(".age")))
  look(tab)
  before = column_brightness(tab, x, 470)
  drag(tab, (x, 400), (x, y))
  look(tab)
  after = column_brightness(tab, x, 470)
  expect after > before + 20

  tab.point_at(css("canvas"), F64(x), 400.0)
  look(tab)
  expect column_brightness(tab, x, 470) == after
}
