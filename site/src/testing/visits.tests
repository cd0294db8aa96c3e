// What a visitor does: arrives, presses, moves the clock and tries shapes.
import shading { Vec2 }
import test_tabs { BrowserTab, css, open_blank_tab, role, wait }
import ./forecasts { pixel_of }
import ./readings { caption, census }

pub fn visit(width: Int = 1000, height: Int = 700, has_touch: Bool = false) -> BrowserTab {
  tab = open_blank_tab()
  tab.add_gpu()
  if has_touch { tab.add_touch_screen() }
  tab.resize(width, height)
  tab.set_frame_rate(4)
  tab.visit("/")
  tab.set_gpu_drawing(false)
  wait(500ms)
  tab
}

// Pointers and keys.

pub fn drag(tab: BrowserTab, from: (Int, Int), to: (Int, Int)) {
  tab.point_at(css("canvas"), F64(from.0), F64(from.1))
  tab.pointer_down()
  tab.point_at(css("canvas"), F64(to.0), F64(to.1))
  tab.pointer_up()
}

pub fn tap(tab: BrowserTab, at: (Int, Int)) { drag(tab, at, at) }

// Taps whatever is at a point of the window, with a finger.
pub fn touch(tab: BrowserTab, at: (Int, Int)) {
  tab.finger_down(css("body"), F64(at.0), F64(at.1))
  tab.finger_up()
}

pub type Press = by_finger | by_mouse | by_space

// Presses whatever is at a point of the window, and may drag to the left before letting go.
pub fn press(tab: BrowserTab, how: Press, at: (Int, Int), held_for: Duration, slide: F64) {
  (x, y) = (F64(at.0), F64(at.1))
  match how {
    :by_finger => {
      tab.finger_down(css("body"), x, y)
      wait(held_for)
      if slide > 0.0 { tab.finger_move(css("body"), x - slide, y) }
      tab.finger_up()
    }
    :by_mouse => {
      tab.point_at(css("body"), x, y)
      tab.pointer_down()
      wait(held_for)
      tab.point_at(css("body"), x - slide, y)
      tab.pointer_up()
    }
    :by_space => {
      tab.focus(css("canvas"))
      tab.key_down("space")
      wait(held_for)
      tab.key_repeat("space")
      if slide > 0.0 { tab.press("left") }
      tab.key_up("space")
    }
  }
}

pub fn tab_to(tab: BrowserTab, target: Str) {
  for _ in 0..20 {
    if not tab.is_focused(target) { tab.press("tab") }
  }
}

// The clock.

pub fn jump_to(tab: BrowserTab, tick: Int) {
  tab.type("Time", "{tick}")
  wait(3s)
}

// What the mist grows into, which tells one mist from another. This ends back at the start.
pub fn outcome(tab: BrowserTab) -> List<Text> {
  jump_to(tab, 40)
  counts = census(tab)
  jump_to(tab, 0)
  counts
}

// Shapes and tries.

pub fn choose_shape(tab: BrowserTab, label: Str) {
  tab.click("Grow a shape")
  tab.click(label)
}

pub fn draw_along(tab: BrowserTab, points: [Vec2]) {
  for k in 0..points.size by 2 {
    (x, y) = pixel_of(points[k], 0)
    tab.point_at(css("canvas"), F64(x), F64(y))
    if k == 0 { tab.pointer_down() }
  }

  tab.pointer_up()
}

// Goes from the start to today with a shape chosen, and back.
pub fn try_at(tab: BrowserTab, label: Str) -> ignorable Text {
  choose_shape(tab, label)
  jump_to(tab, 160)
  verdict = caption(tab)
  jump_to(tab, 0)
  verdict
}

// Opens the list, reads it and closes it.
pub fn listed_tries(tab: BrowserTab) -> List<Text> {
  tab.click("Tries")
  rows = tab.texts(role(:menuitem))
  tab.press("escape")
  rows
}

pub fn choose_try(tab: BrowserTab, number: Int) {
  tab.click("Tries")
  tab.click(css(".try-list small", text: "Try {number}"))
}
