// Tests that the knot, the shape and the controls are all in sight. The camera's claims are tried
// at every frame of them too.
import math { tau }
import shading { direction, vec2 }
import test_tabs { BoundingBox, BrowserTab, css, role, wait }
import ./mist/shapes { Shape }
import ./picture/highlight
import ./testing/readings {
  color, controls, expect_controls_in_window, is_inside, look, specks_on_card,
}
import ./testing/visits { choose_shape, click_at, jump_to, tap_at, try_at, visit }

with test_tabs

fn expect_clear(tab: BrowserTab, points: [(Int, Int)], margin: Int = 0) {
  (sky, covers) = (tab.bounding_box(css("canvas")), tab.bounding_boxes(css(".panel, button")))
  hidden = points.filter(((x, y)) => {
    side = F64(2 * margin + 1)
    spot = BoundingBox { x: F64(x - margin), y: F64(y - margin), width: side, height: side }
    not is_inside(spot, sky) or covers.any(cover => cover.overlaps(spot))
  })

  expect not points.is_empty() and hidden == []
}

// The points of a grid where the canvas has a lit speck, whether or not a control is in front.
fn lit_points(tab: BrowserTab, step: Int) -> List<(Int, Int)> {
  look(tab)
  sky = tab.bounding_box(css("canvas"))
  var points = List<(Int, Int)>()
  for y in 1..sky.height.to_int_clamped() by step {
    for x in 1..sky.width.to_int_clamped() by step {
      seen = color(tab, (x, y))
      is_lit = List
        .filled_by(7, k => Int(highlight.hex_of(u8(k + 1))))
        .any(
          hex => (seen.r - hex / 65_536).abs()
              + (seen.g - hex / 256 % 256).abs()
              + (seen.b - hex % 256).abs()
            < 24
        )
      if is_lit { points.push((x, y)) }
    }
  }

  points
}

test "a knot that has drifted far from its patch stays in sight when it's touched" {
  set_time_limit(12m)
  tab = visit()
  tab.click("Double")
  jump_to(tab, 160)
  click_at(tab, (776, 138))
  wait(3s)
  expect tab.texts(css(".knot h2")) == ["Corare"] and specks_on_card(tab) == 215
  expect_clear(tab, lit_points(tab, 9))
}

test "a knot of over 10,000 specks is in sight, and so is all of its patch" {
  set_time_limit(12m)
  tab = visit()
  tab.click("Double")
  for k in 0..=9 * 16 {
    at = vec2(500, 350) + direction(F32(k) / 16 * tau) * F32(k) / 16 * 9
    tab.point_at(css("canvas"), F64(at.x), F64(at.y))
    if k == 0 { tab.pointer_down() }
  }

  tab.pointer_up()
  tab.resize(1366, 650)
  jump_to(tab, 160)
  tab.press("k")
  wait(3s)
  expect (specks_on_card(tab) else 0) > 10_000
  expect_clear(tab, lit_points(tab, 16))
  jump_to(tab, 0)
  expect_clear(tab, lit_points(tab, 16))
}

test "on a small phone, a knot is in sight, and its patch is large enough to change" {
  set_time_limit(12m)
  (width, height) = each((375, 553), (667, 375))
  tab = visit(width, height, has_touch: true)
  choose_shape(tab, "Star")
  jump_to(tab, 160)
  tab.press("k")
  wait(3s)
  expect tab.texts(css(".knot h2")) == ["Isena"]
  expect_clear(tab, lit_points(tab, 7))
  expect_controls_in_sight(tab, (width, height))

  tab.tap("Trace it back")
  wait(13s)
  patch = lit_points(tab, 5)
  expect_clear(tab, patch)
  expect_controls_in_sight(tab, (width, height))
  (xs, ys) = (patch.map(at => at.0).sorted(), patch.map(at => at.1).sorted())
  expect xs[xs.size - 1] - xs[0] >= 80 and ys[ys.size - 1] - ys[0] >= 80
  tap_at(tab, (xs[xs.size / 2], ys[ys.size / 2]))
  expect tab.is_enabled(role(:button, "Undo"))
}

// Each is whole in the window, has room for its words, and lies over no other.
fn expect_controls_in_sight(tab: BrowserTab, window: (Int, Int)) {
  expect_controls_in_window(tab, window)
  (boxes, panels) = (tab.bounding_boxes(css(controls)), tab.bounding_boxes(css(".panel")))
  for group in [boxes, panels] {
    expect (window, group.filter(box => group.count(other => other.overlaps(box)) > 1))
      == (window, [])
  }

  expect (window, tab.overflows_horizontally(css("button, .age, .panel"))) == (window, false)
  for box in tab.bounding_boxes(css(".panel button, .panel input")) {
    expect panels.any(panel => is_inside(box, panel))
  }
}

test "the controls fit a phone" {
  set_time_limit(12m)
  expect_controls_in_sight(visit(390, 800), (390, 800))
}

// The star's top tip and the notch between its feet are 148 cells apart, down the window's middle.
fn stars_dots(tab: BrowserTab, width: Int, height: Int) -> List<(Int, Int)> {
  look(tab)
  rows = List.filled_by(height, y => y).filter(y => [-2, -1, 0, 1, 2].any(off => {
    seen = color(tab, (width / 2 + off, y))
    seen.g > max(seen.r + 20, 180)
  }))

  (top, scale) = (F32(rows[0] + 1), F32(rows[rows.size - 1] - rows[0] - 2) / 148)
  Shape.star.outline().map(dot => {
    at = vec2(F32(width) / 2, top) + (dot - vec2(256, 36)) * scale
    (at.x.to_int_clamped(), at.y.to_int_clamped())
  })
}

test "on a small phone, all of a shape can be drawn along, and every tool can be chosen" {
  set_time_limit(12m)
  (width, height) = each((667, 375), (800, 390), (375, 553))
  tab = visit(width, height, has_touch: true)
  for label in ["Heart", "Spiral", "Bow", "Star"] {
    choose_shape(tab, label)
    wait(3s)
  }

  dots = stars_dots(tab, width, height)
  expect_clear(tab, dots)
  (xs, ys) = (dots.map(at => at.0).sorted(), dots.map(at => at.1).sorted())
  expect xs[xs.size - 1] - xs[0] >= 140 and ys[ys.size - 1] - ys[0] >= 140
  tap_at(tab, dots.max_by(at => at.1) else panic("no dots"))
  expect tab.is_enabled("Undo")

  expect_controls_in_sight(tab, (width, height))
  for (tool, gravity) in [
    ("Spread", "Half"), ("Thumb", "Double"), ("Slide", "Ours"), ("Gather", "Half"),
  ] {
    tab.tap(tool)
    tab.tap(gravity)
    expect tab.texts(css(".toolbox [aria-pressed=true]")) == [tool, gravity]
  }
}

// These are the smallest windows, and those on either side of where the layout changes.
const windows: List<(Int, Int)> = [
  (360, 550), (360, 704), (640, 550), (641, 550), (641, 576), (641, 704), (660, 360), (660, 481),
  (801, 640), (1088, 360), (1089, 481), (1600, 360), (1920, 1080),
]

fn expect_controls_in_every_window(tab: BrowserTab) {
  for (width, height) in windows {
    tab.resize(width, height)
    wait(2500ms)
    expect_controls_in_sight(tab, (width, height))
    expect tab.is_visible("About this exhibit") and tab.is_visible("Tries")
  }
}

test "in any window, the largest knot and its patch are in sight, and no control is lost" {
  set_time_limit(12m)
  tab = visit(has_touch: true)
  tab.click("Double")
  choose_shape(tab, "Spiral")
  jump_to(tab, 160)
  tab.press("k")
  for tick in [160, 0] {
    jump_to(tab, tick)
    expect_controls_in_every_window(tab)
  }
}

test "in any window, each shape's dots are in sight at the start, and no control is lost" {
  set_time_limit(12m)
  tab = visit(has_touch: true)
  try_at(tab, "Heart")
  expect_controls_in_every_window(tab)
  for (width, height) in [(360, 550), (660, 360)] {
    tab.resize(width, height)
    for shape in Shape.all {
      choose_shape(tab, shape.label)
      wait(3s)
    }
  }
}

test "a folded card opens to tell its story, and still leaves the patch in sight" {
  set_time_limit(12m)
  tab = visit(375, 553, has_touch: true)
  choose_shape(tab, "Star")
  jump_to(tab, 160)
  tab.press("k")
  jump_to(tab, 0)
  expect not tab.is_visible(css(".rivers"))
  tab.tap("Its story")
  expect tab.is_visible(css(".rivers")) and specks_on_card(tab) == 1013
  expect_controls_in_every_window(tab)
}

test "the view holds still under a finger though the card shrinks, and stays where it's slid" {
  set_time_limit(12m)
  tab = visit(390, 720, has_touch: true)
  jump_to(tab, 160)
  tab.press("k")
  jump_to(tab, 0)
  top = lit_points(tab, 8)[0].1
  tab.finger_down(css("canvas"), 20.0, 480.0)
  wait(2s)
  expect not tab.is_visible(css(".rivers")) and lit_points(tab, 8)[0].1 == top
  tab.finger_up()
  wait(3s)

  tab.click("Slide")
  tab.finger_down(css("canvas"), 20.0, 450.0)
  tab.finger_move(css("canvas"), 20.0, 200.0)
  tab.finger_up()
  wait(3s)
  card = tab.bounding_box(css(".knot"))
  expect F64(lit_points(tab, 8)[0].1) < card.y + card.height
}
