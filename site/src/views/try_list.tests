import shading { Vec2, vec2 }
import test_tabs { BoundingBox, becomes_true, css, role, wait }
import ../mist/shapes { Shape }
import ../testing/forecasts { fitted_pixel_of, isena }
import ../testing/readings { brightness_of, caption, census, chosen_gravity, is_in_window }
import ../testing/visits {
  choose_shape, choose_try, drag, draw_along, jump_to, listed_tries, outcome, tab_to, try_at, visit,
}

with test_tabs

test "a try is made only when the clock reaches today with a shape chosen, and only once" {
  set_time_limit(12m)
  tab = visit()
  jump_to(tab, 160)
  expect not tab.is_visible("Tries")
  jump_to(tab, 0)
  choose_shape(tab, "Heart")
  jump_to(tab, 159)
  expect not tab.is_visible("Tries")
  tab.click("Keep going")
  wait(1s)
  expect tab.is_visible("Tries") and listed_tries(tab) == ["Try 1 Heart 31% Best"]

  // Undoing a smudge gives that very mist again.
  jump_to(tab, 0)
  drag(tab, (150, 200), (850, 220))
  tab.click("Undo")
  jump_to(tab, 160)
  expect listed_tries(tab) == ["Try 1 Heart 31% Best"]

  tab.reload()
  wait(500ms)
  expect tab.is_visible("Start the clock") and not tab.is_visible("Tries")
}

test "the seventh try pushes out the oldest that isn't its shape's best" {
  set_time_limit(12m)
  tab = visit()
  expect try_at(tab, "Spiral").starts_with("The web covers 31% of the spiral, 47 of its 147 dots.")
  expect try_at(tab, "Bow").starts_with("The web covers 30% of the bow, 46 of its 153 dots.")
  expect try_at(tab, "Star").starts_with("The web covers 27% of the star, 33 of its 121 dots.")
  expect try_at(tab, "Heart").starts_with("The web covers 31% of the heart, 34 of its 109 dots.")
  var percents = List<Text>()
  for shape in [Shape.heart, :star, :bow] {
    draw_along(tab, shape.outline())
    percents.push(try_at(tab, shape.label).split(' ').list()[3])
  }

  expect listed_tries(tab) == [
    "Try 1 Spiral 31% Best",
    "Try 3 Star 27%",
    "Try 4 Heart 31%",
    "Try 5 Heart {percents[0]} Best",
    "Try 6 Star {percents[1]} Best",
    "Try 7 Bow {percents[2]} Best",
  ]
}

test "a try that's brought back by keyboard grows again, and Undo returns the mist that was there" {
  set_time_limit(12m)
  tab = visit()
  try_at(tab, "Bow")
  tab.click("Fresh mist")
  fresh = outcome(tab)
  choose_shape(tab, "Heart")
  tab.click("Start the clock")
  wait(5s)
  expect tab.value("Time") == "20"

  tab_to(tab, "Tries")
  tab.press("enter")
  tab.press("enter")
  wait(2s)
  expect tab.value("Time") == "0" and tab.is_visible("Start the clock")
  expect caption(tab).starts_with("Try 1 missed 107 dots of the bow.")
  jump_to(tab, 160)
  expect census(tab) == ["131,072", "336", "84"]
  expect caption(tab).starts_with("The web covers 30% of the bow, 46 of its 153 dots.")

  // The mist is the same already, so this takes no step.
  choose_try(tab, 1)
  undo = role(:button, "Undo")
  tab.click(undo)
  expect outcome(tab) == fresh and caption(tab).contains("dotted bow")
  tab.click(undo)
  expect tab.is_disabled(undo) and outcome(tab) != fresh
  expect listed_tries(tab) == ["Try 1 Bow 30% Best"]
}

test "bringing a try back ends a stroke, and outdates a lit knot only if the mist changes" {
  set_time_limit(12m)
  tab = visit(has_touch: true)
  try_at(tab, "Bow")
  jump_to(tab, 40)
  tab.press("k")
  wait(1s)
  choose_try(tab, 1)
  wait(1s)
  expect tab.is_visible("Watch it form")

  tab.finger_down(css("canvas"), 300.0, 300.0)
  wait(1s)
  choose_try(tab, 1)
  tab.finger_move(css("canvas"), 600.0, 400.0)
  tab.finger_up()
  wait(1s)
  expect tab.has_text(css(".knot p"), "before a change to the mist or to gravity")
  jump_to(tab, 160)
  expect listed_tries(tab) == ["Try 1 Bow 30% Best"]
}

test "a try is scored on its own mist, though the clock sets off before the worker has begun it" {
  set_time_limit(12m)
  tab = visit()
  tab.click("Fresh mist")
  jump_to(tab, 160)
  jump_to(tab, 0)
  choose_shape(tab, "Bow")
  tab.click("Undo")
  tab.type("Time", "160")
  wait(3s)
  expect listed_tries(tab) == ["Try 1 Bow 30% Best"]
}

test "a try keeps its gravity, and has marks only under that, which comes back with it" {
  set_time_limit(12m)
  tab = visit()
  try_at(tab, "Bow")
  tab.click("Half")
  expect caption(tab) == "Gather the mist along the dotted bow, then start the clock."
  tab.click("Ours")
  expect caption(tab).starts_with("Try 1 missed 107 dots of the bow.")

  tab.click("Half")
  verdict = try_at(tab, "Bow")
  expect verdict.starts_with("The web covers 39% of the bow")
  expect listed_tries(tab) == ["Try 1 Bow 30%", "Try 2 Bow Half gravity 39% Best"]
  choose_try(tab, 1)
  expect chosen_gravity(tab) == ["Ours"] and tab.is_disabled(role(:button, "Undo"))
  jump_to(tab, 30)
  expect census(tab)[1] != "0"

  choose_try(tab, 2)
  expect chosen_gravity(tab) == ["Half"] and caption(tab).starts_with("Try 2 missed")
  jump_to(tab, 160)
  expect census(tab) == ["131,072", "173", "6"] and caption(tab) == verdict
  expect listed_tries(tab).size == 2
}

test "the tour hides the list, and makes no try" {
  set_time_limit(12m)
  tab = visit()
  try_at(tab, "Bow")
  tab.click("Tries")
  expect becomes_true(2m, () => tab.is_visible("Touch anywhere to take over"))
  expect not tab.is_visible("Tries") and tab.count(role(:menuitem)) == 0

  // It runs the visitor's mist, draws one of its own, and runs that.
  for is_running in [true, false, true, false] {
    expect becomes_true(2m, () => tab.is_visible("Pause") == is_running)
    expect not tab.is_visible("Tries")
  }

  expect tab.value("Time") == "160" and census(tab)[1] != "336"
  tab.press("shift")
  expect listed_tries(tab) == ["Try 1 Bow 30% Best"]
  choose_try(tab, 1)
  jump_to(tab, 160)
  expect caption(tab).starts_with("The web covers 30% of the bow")
}

// The opening view is at least 512 cells across or 256 down, unless it has to draw back.
fn dot_box(place: Vec2, shape: Shape, tick: Int, window: (Int, Int)) -> BoundingBox {
  aspect = F32(window.0) / F32(window.1)
  width = max(256 * aspect, 512 * min(aspect, 1))
  extent = shape.extent().max(vec2(width, width / aspect) / (1.14 * 1.04))
  (x, y) = fitted_pixel_of(place, tick, window, extent: extent)
  BoundingBox { x: F64(x - 5), y: F64(y - 5), width: 10.0, height: 10.0 }
}

test "the folded list hides no dot in any window, and opens within it, beside a card too" {
  set_time_limit(12m)
  windows = [(1000, 700), (390, 800), (320, 568), (568, 320), (800, 390), (700, 700), (2000, 300)]
  tab = visit()
  try_at(tab, "Bow")
  for window in windows {
    tab.resize(window.0, window.1)
    button = tab.bounding_box("Tries")
    for shape in Shape.all {
      for tick in [0, 80, 160] {
        expect not shape.outline().any(dot => dot_box(dot, shape, tick, window).overlaps(button))
      }
    }
  }

  choose_shape(tab, "None")
  jump_to(tab, 40)
  tab.press("k")
  wait(1s)
  for (width, height) in windows {
    tab.resize(width, height)
    expect not tab.bounding_box("Tries").overlaps(tab.bounding_box(css(".knot")))
    tab.click("Tries")
    expect is_in_window(tab.bounding_box(css(".try-list")), (width, height))
    tab.press("escape")
  }
}

test "each try has a picture of what it grew" {
  set_time_limit(12m)
  tab = visit()
  try_at(tab, "Bow")
  tab.click("Fresh mist")
  try_at(tab, "Bow")
  tab.click("Tries")

  // The opening mist's largest knot is bright in its own picture, and in no other.
  brightnesses = [1, 2].map(row => {
    picture = css(".try-list [role=menuitem]:nth-of-type({row}) canvas")
    scale = tab.bounding_box(picture).width / 512.0
    brightness_of(tab.color_at(picture, F64(isena.x) * scale, F64(isena.y) * scale))
  })

  expect brightnesses[0] > 600 and brightnesses[1] < 300
}
