import test_tabs { BrowserTab, css, wait }
import ../visits { brightness, drag, look, visit }

with test_tabs

// The mean brightness along a line that runs 80 pixels to the right.
fn line_brightness(tab: BrowserTab, x: Int, y: Int) -> Int {
  List.filled_by(10, k => brightness(tab, x + 8 * k, y)).sum() / 10
}

test "gathering brightens the mist under the pointer, spreading dims it, and both can be undone" {
  set_time_limit(12m)
  tab = visit()
  look(tab)
  (upper, lower, far) =
    (line_brightness(tab, 180, 220), line_brightness(tab, 180, 460), line_brightness(tab, 740, 220))

  drag(tab, (160, 220), (280, 220))
  tab.click("Spread")
  drag(tab, (160, 460), (280, 460))
  look(tab)
  expect line_brightness(tab, 180, 220) > upper + 30
  expect line_brightness(tab, 180, 460) < lower - 20
  expect (line_brightness(tab, 740, 220) - far).abs() < 3

  tab.click("Undo")
  tab.click("Undo")
  look(tab)
  expect (line_brightness(tab, 180, 220), line_brightness(tab, 180, 460)) == (upper, lower)
  expect tab.is_disabled("Undo")
}

test "two fingers smudge at once, each along its own line" {
  set_time_limit(12m)
  tab = visit(has_touch: true)
  look(tab)
  before = [220, 300, 380].map(y => line_brightness(tab, 180, y))

  tab.finger_down(css("canvas"), 160.0, 220.0, finger: 1)
  tab.finger_down(css("canvas"), 160.0, 380.0, finger: 2)
  tab.finger_move(css("canvas"), 280.0, 220.0, finger: 1)
  tab.finger_move(css("canvas"), 280.0, 380.0, finger: 2)
  look(tab)
  expect line_brightness(tab, 180, 220) > before[0] + 30
  expect (line_brightness(tab, 180, 300) - before[1]).abs() < 5
  expect line_brightness(tab, 180, 380) > before[2] + 30
}
