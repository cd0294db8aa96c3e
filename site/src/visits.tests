// Steps that the page's tests share. The GPU in a test takes about a second for each frame, so it
// only draws when a test asks to look.
import shading { Vec2, vec2 }
import test_tabs { BoundingBox, BrowserTab, TestColor, css, open_blank_tab, role, wait }
import ./history/history { History }
import ./history/snapshot { Snapshot }
import ./mist/mist { Mist }
import ./mist/shapes { Shape }
import ./physics/gravity { Gravity }

pub fn visit(width: Int = 1000, height: Int = 700, has_touch: Bool = false) -> BrowserTab {
  tab = open_blank_tab()
  tab.add_gpu()
  if has_touch { tab.add_touch_screen() }
  tab.resize(width, height)
  tab.set_frame_rate(4)
  tab.visit("/")
  tab.set_gpu_drawing(false)
  wait(500ms)
  tab
}

// Gives the worker a frame to catch up, and draws the next.
pub fn look(tab: BrowserTab) {
  wait(250ms)
  tab.set_gpu_drawing(true)
  wait(250ms)
  tab.set_gpu_drawing(false)
}

pub fn color(tab: BrowserTab, x: Int, y: Int) -> TestColor {
  tab.color_at(css("canvas"), F64(x), F64(y))
}

pub fn brightness(tab: BrowserTab, x: Int, y: Int) -> Int {
  seen = color(tab, x, y)
  seen.r + seen.g + seen.b
}

pub fn drag(tab: BrowserTab, from: (Int, Int), to: (Int, Int)) {
  tab.point_at(css("canvas"), F64(from.0), F64(from.1))
  tab.pointer_down()
  tab.point_at(css("canvas"), F64(to.0), F64(to.1))
  tab.pointer_up()
}

pub fn jump_to(tab: BrowserTab, tick: Int) {
  tab.type("Time", "{tick}")
  wait(3s)
}

// What the mist grows into, which tells one mist from another. This ends back at the start.
pub fn outcome(tab: BrowserTab) -> List<Text> {
  jump_to(tab, 40)
  counts = census(tab)
  jump_to(tab, 0)
  counts
}

// Works out the opening mist's history away from the page, to learn where things should be drawn.
pub fn foresee(ticks: Int, gravity: Gravity = :ours) -> (History, Snapshot) {
  var history = History(Mist.opening())
  var snapshot = history.begin(Mist.opening(), gravity)
  for _ in 0..ticks { snapshot = history.advance() }
  (history, snapshot)
}

// Space's 512 cells take up 780 of the window's 1,000 pixels at first, and 1,140 today.
pub fn pixel_of(place: Vec2, tick: Int) -> (Int, Int) {
  scale = (780 + 360 * F32(tick) / 160) / 512
  (
    (500 + (place.x - 256) * scale).to_int_clamped(),
    (350 + (place.y - 128) * scale).to_int_clamped(),
  )
}

// Where a place is drawn when so many cells across and down are fitted into a window. They have 4%
// to spare today.
pub fn fitted_pixel_of(
  place: Vec2,
  tick: Int,
  window: (Int, Int),
  extent: Vec2 = vec2(512, 256),
) -> (Int, Int) {
  size = vec2(F32(window.0), F32(window.1))
  scale = min(size.x / extent.x, size.y / extent.y) / 1.04 * (780 + 360 * F32(tick) / 160) / 1140
  pixel = size / 2 + (place - vec2(256, 128)) * scale
  (pixel.x.floor().to_int_clamped(), pixel.y.floor().to_int_clamped())
}

// Today's largest knot, which has 1,013 specks.
pub const isena: Vec2 = vec2(493.8, 228.6)

pub fn tap(tab: BrowserTab, at: (Int, Int)) { drag(tab, at, at) }

// Taps whatever is at a point of the window, with a finger.
pub fn touch(tab: BrowserTab, at: (Int, Int)) {
  tab.finger_down(css("body"), F64(at.0), F64(at.1))
  tab.finger_up()
}

pub type Press = by_finger | by_mouse | by_space

// Presses whatever is at a point of the window, and may drag to the left before letting go.
pub fn press(tab: BrowserTab, how: Press, at: (Int, Int), held_for: Duration, slide: F64) {
  (x, y) = (F64(at.0), F64(at.1))
  match how {
    :by_finger => {
      tab.finger_down(css("body"), x, y)
      wait(held_for)
      if slide > 0.0 { tab.finger_move(css("body"), x - slide, y) }
      tab.finger_up()
    }
    :by_mouse => {
      tab.point_at(css("body"), x, y)
      tab.pointer_down()
      wait(held_for)
      tab.point_at(css("body"), x - slide, y)
      tab.pointer_up()
    }
    :by_space => {
      tab.focus(css("canvas"))
      tab.key_down("space")
      wait(held_for)
      tab.key_repeat("space")
      if slide > 0.0 { tab.press("left") }
      tab.key_up("space")
    }
  }
}

pub fn middle_of(box: BoundingBox) -> (Int, Int) {
  ((box.x + box.width / 2.0).to_int_clamped(), (box.y + box.height / 2.0).to_int_clamped())
}

pub fn tab_to(tab: BrowserTab, target: Str) {
  for _ in 0..20 {
    if not tab.is_focused(target) { tab.press("tab") }
  }
}

// The choices of gravity that show as chosen.
pub fn chosen_gravity(tab: BrowserTab) -> List<Text> {
  tab.texts(css(".gravity [aria-pressed=true]"))
}

// The gravities that the page says it's under.
pub fn named_gravity(tab: BrowserTab) -> List<Text> {
  names: List<Text> = ["Half gravity", "Ours gravity", "Double gravity"]
  names.filter(words => tab.screen().contains(words))
}

pub fn census(tab: BrowserTab) -> List<Text> { tab.texts(css(".census dd")) }

pub fn choose_shape(tab: BrowserTab, label: Str) {
  tab.click("Grow a shape")
  tab.click(label)
}

pub fn draw_along(tab: BrowserTab, points: [Vec2]) {
  for k in 0..points.size by 2 {
    (x, y) = pixel_of(points[k], 0)
    tab.point_at(css("canvas"), F64(x), F64(y))
    if k == 0 { tab.pointer_down() }
  }

  tab.pointer_up()
}

// Goes from the start to today with a shape chosen, and back.
pub fn try_at(tab: BrowserTab, label: Str) -> ignorable Text {
  choose_shape(tab, label)
  jump_to(tab, 160)
  verdict = caption(tab)
  jump_to(tab, 0)
  verdict
}

// Opens the list, reads it and closes it.
pub fn listed_tries(tab: BrowserTab) -> List<Text> {
  tab.click("Tries")
  rows = tab.texts(role(:menuitem))
  tab.press("escape")
  rows
}

pub fn choose_try(tab: BrowserTab, number: Int) {
  tab.click("Tries")
  tab.click(css(".try-list small", text: "Try {number}"))
}

pub fn caption(tab: BrowserTab) -> Text { tab.texts(css("hgroup p"))[0] }

// A pixel's corner can be read as the next pixel, which matters for something as small as a dot.
pub fn exact_color(tab: BrowserTab, at: (Int, Int)) -> TestColor {
  tab.color_at(css("canvas"), F64(at.0) + 0.5, F64(at.1) + 0.5)
}

pub type DotLook = plain | covered | missed

// In the middle, a covered dot is deep mint and a plain one is pale. A missed one has red around
// it.
pub fn dot_look(tab: BrowserTab, at: (Int, Int)) -> DotLook? {
  middle = exact_color(tab, at)
  if middle.g > max(middle.r + 110, 200) { return :covered }
  if middle.g > max(middle.r + 20, 180) { return :plain }
  for away in [3, 2, 4] {
    for (across, down) in [(away, 0), (-away, 0), (0, away), (0, -away)] {
      seen = exact_color(tab, (at.0 + across, at.1 + down))
      if seen.r > 200 and max(seen.g, seen.b) < 115 { return :missed }
    }
  }

  none
}

pub fn dot_looks(tab: BrowserTab, shape: Shape, tick: Int) -> List<DotLook?> {
  shape.outline().map(dot => dot_look(tab, pixel_of(dot, tick)))
}
