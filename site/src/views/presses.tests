import test_tabs { BrowserTab, css, role, wait }
import ../mist/shapes { Shape }
import ../visits { Press, middle_of, press, try_at, visit }

with test_tabs

const items = "[role^=menuitem]"

// In these windows the lists lie over the sky, the tools and the clock's slider.
test "a quick second press on any try or shape does nothing, whatever lay under the list" {
  set_time_limit(48m)
  (width, height) = each((360, 550), (660, 360))
  tab = visit(width, height, has_touch: true)
  for shape in Shape.all { try_at(tab, shape.label) }
  for (menu, count) in [("Tries", 4), ("Grow a shape", 5)] {
    for row in 0..count {
      for how in [Press.by_finger, :by_mouse] {
        tab.click(menu)
        wait(500ms)
        item = tab.bounding_boxes(css(items))[row]
        (x, y) = (item.x.to_int_clamped() + 40, middle_of(item).1)
        press(tab, how, (x, y), 0ms, 0.0)
        chosen = tab.screen()
        expect tab.count(css(items)) == 0

        (delay, miss, held_for, slide) =
          [(0ms, 0, 0ms, 0.0), (450ms, 16, 750ms, 0.0), (170ms, -16, 0ms, 30.0)][row % 3]
        wait(delay)
        press(tab, how, (x + miss, y + miss), held_for, slide)
        wait(750ms)
        expect tab.screen() == chosen and tab.is_disabled(role(:button, "Undo"))
      }
    }
  }
}

fn smudges_after_choosing(tab: BrowserTab, how: Press, delay: Duration, miss: Int) -> Bool {
  tab.click("Grow a shape")
  (x, y) = middle_of(tab.bounding_box("Heart"))
  press(tab, how, (x, y), 0ms, 0.0)
  wait(delay)
  press(tab, how, (x, y - miss), 0ms, 0.0)
  is_smudged = tab.is_enabled("Undo")
  tab.press("ctrl+z")
  wait(750ms)
  is_smudged
}

test "a second press acts as usual if it's over half a second later, or over a fingertip away" {
  set_time_limit(12m)
  tab = visit(has_touch: true)
  for how in [Press.by_finger, :by_mouse] {
    expect smudges_after_choosing(tab, how, 520ms, 0)
    expect smudges_after_choosing(tab, how, 100ms, 26)
    expect not smudges_after_choosing(tab, how, 480ms, 22)
  }
}
