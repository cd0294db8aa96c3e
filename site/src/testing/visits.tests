// What a visitor does: arrives, presses, moves the clock and tries shapes.
import shading { Vec2 }
import test_tabs { BrowserTab, css, open_blank_tab, role, wait }
import ./forecasts { pixel_of }
import ./readings { caption, census }

pub fn visit(width: Int = 1000, height: Int = 700, has_touch: Bool = false) -> BrowserTab {
  tab = open_blank_tab()
  tab.add_gpu()
  if has_touch { tab.add_touch_screen() }
  tab.resize(width, height)
  tab.set_frame_rate(4)
  tab.visit("/")
  tab.set_gpu_drawing(false)
  wait(500ms)
  tab
}

// Pointers and keys.

pub type Pointer = mouse | finger

// Presses whatever is at a point of the window, and lets go at another.
pub fn drag(
  tab: BrowserTab,
  from: (Int, Int),
  to: (Int, Int),
  pointer: Pointer = :mouse,
  held_for: Duration = 0ms,
) {
  window = css("body")
  match pointer {
    :mouse => {
      tab.point_at(window, F64(from.0), F64(from.1))
      tab.pointer_down()
      if held_for > 0ms { wait(held_for) }
      tab.point_at(window, F64(to.0), F64(to.1))
      tab.pointer_up()
    }
    :finger => {
      tab.finger_down(window, F64(from.0), F64(from.1))
      if held_for > 0ms { wait(held_for) }
      if to != from { tab.finger_move(window, F64(to.0), F64(to.1)) }
      tab.finger_up()
    }
  }
}

// As with a tab's own steps, a click is the mouse's and a tap is a finger's.
pub fn click_at(tab: BrowserTab, at: (Int, Int)) { drag(tab, at, at) }
pub fn tap_at(tab: BrowserTab, at: (Int, Int)) { drag(tab, at, at, pointer: :finger) }

pub fn tab_to(tab: BrowserTab, target: Str) {
  for _ in 0..20 {
    if not tab.is_focused(target) { tab.press("tab") }
  }
}

// The clock.

pub fn jump_to(tab: BrowserTab, tick: Int) {
  tab.type("Time", "{tick}")
  wait(3s)
}

// What the mist grows into, which tells one mist from another. This ends back at the start.
pub fn outcome(tab: BrowserTab) -> List<Text> {
  jump_to(tab, 40)
  counts = census(tab)
  jump_to(tab, 0)
  counts
}

// Shapes and tries.

pub fn choose_shape(tab: BrowserTab, label: Str) {
  tab.click("Grow a shape")
  tab.click(label)
}

pub fn draw_along(tab: BrowserTab, points: [Vec2]) {
  for k in 0..points.size by 2 {
    (x, y) = pixel_of(points[k], 0)
    tab.point_at(css("canvas"), F64(x), F64(y))
    if k == 0 { tab.pointer_down() }
  }

  tab.pointer_up()
}

// Goes from the start to today with a shape chosen, and back.
pub fn try_at(tab: BrowserTab, label: Str) -> ignorable Text {
  choose_shape(tab, label)
  jump_to(tab, 160)
  verdict = caption(tab)
  jump_to(tab, 0)
  verdict
}

// Opens the list, reads it and closes it.
pub fn listed_tries(tab: BrowserTab) -> List<Text> {
  tab.click("Tries")
  rows = tab.texts(role(:menuitem))
  tab.press("escape")
  rows
}

pub fn choose_try(tab: BrowserTab, number: Int) {
  tab.click("Tries")
  tab.click(css(".try-list small", text: "Try {number}"))
}
