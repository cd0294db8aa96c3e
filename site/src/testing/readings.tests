// What a test can read from the page: its words, its picture and its layout.
import test_tabs { BoundingBox, BrowserTab, TestColor, css, wait }
import ../mist/shapes { Shape }
import ./forecasts { pixel_of }

// The words.

pub fn caption(tab: BrowserTab) -> Text { tab.texts(css("hgroup p"))[0] }

// The score that the caption gives.
pub fn percent_covered(tab: BrowserTab) -> Int {
  caption(tab).strip_prefix("The web covers ")?.cut('%').0.to_int() else panic("no score")
}

// The counts of specks, knots and mergers.
pub fn census(tab: BrowserTab) -> List<Text> { tab.texts(css(".census dd")) }

// This is none if there's no card. A card that's out of date has other words, and fails the test.
pub fn specks_on_card(tab: BrowserTab) -> Int? {
  stories = tab.texts(css(".knot p"))
  count = (try stories.first()).cut(' ').0.replace(",", "").to_int() else panic("it has no count")
  expect stories.size == 1 and stories[0].starts_with("{count.with_commas()} specks at ")
  count
}

// The choices of gravity that show as chosen.
pub fn chosen_gravity(tab: BrowserTab) -> List<Text> {
  tab.texts(css(".gravity [aria-pressed=true]"))
}

// The gravities that the page says it's under.
pub fn named_gravity(tab: BrowserTab) -> List<Text> {
  names: List<Text> = ["Half gravity", "Ours gravity", "Double gravity"]
  names.filter(words => tab.screen().contains(words))
}

// The picture.

// The GPU in a test takes about a second for each frame, so it only draws when a test asks to look.
// This gives the worker a frame to catch up, and draws the next.
pub fn look(tab: BrowserTab) {
  wait(250ms)
  tab.set_gpu_drawing(true)
  wait(250ms)
  tab.set_gpu_drawing(false)
}

// This reads the pixel's middle, since its corner can be read as the next pixel.
pub fn color(tab: BrowserTab, at: (Int, Int)) -> TestColor {
  tab.color_at(css("canvas"), F64(at.0) + 0.5, F64(at.1) + 0.5)
}

pub fn brightness(tab: BrowserTab, at: (Int, Int)) -> Int { brightness_of(color(tab, at)) }

pub fn brightness_of(seen: TestColor) -> Int { seen.r + seen.g + seen.b }

// Draws a frame, and reads a row across most of it, which tells one picture from another.
pub fn row_of_sky(tab: BrowserTab) -> List<TestColor> {
  look(tab)
  List.filled_by(300, k => color(tab, (200 + 2 * k, 300)))
}

pub type DotLook = plain | covered | missed

// In the middle, a covered dot is deep mint and a plain one is pale. A missed one has red around
// it.
pub fn dot_look(tab: BrowserTab, at: (Int, Int)) -> DotLook? {
  middle = color(tab, at)
  if middle.g > max(middle.r + 110, 200) { return :covered }
  if middle.g > max(middle.r + 20, 180) { return :plain }
  for away in [3, 2, 4] {
    for (across, down) in [(away, 0), (-away, 0), (0, away), (0, -away)] {
      seen = color(tab, (at.0 + across, at.1 + down))
      if seen.r > 200 and max(seen.g, seen.b) < 115 { return :missed }
    }
  }

  none
}

pub fn dot_looks(tab: BrowserTab, shape: Shape, tick: Int) -> List<DotLook?> {
  shape.outline().map(dot => dot_look(tab, pixel_of(dot, tick)))
}

// The layout.

pub fn middle_of(box: BoundingBox) -> (Int, Int) {
  ((box.x + box.width / 2.0).to_int_clamped(), (box.y + box.height / 2.0).to_int_clamped())
}

pub fn is_inside(box: BoundingBox, outer: BoundingBox) -> Bool {
  outer.x <= box.x
    and box.x + box.width <= outer.x + outer.width
    and outer.y <= box.y
    and box.y + box.height <= outer.y + outer.height
}

pub fn is_in_window(box: BoundingBox, window: (Int, Int)) -> Bool { is_inside(box, box_of(window)) }

fn box_of(window: (Int, Int)) -> BoundingBox {
  BoundingBox { x: 0.0, y: 0.0, width: F64(window.0), height: F64(window.1) }
}

// All that a visitor has to reach or read.
pub const controls = "button, input, .age, .badge, .knot h2, hgroup p"

// The sky fills the window, and each control and panel is whole in it.
pub fn expect_controls_in_window(tab: BrowserTab, window: (Int, Int)) {
  expect tab.bounding_box(css("canvas")) == box_of(window)
  outside =
    tab.bounding_boxes(css("{controls}, .panel")).filter(box => not is_in_window(box, window))
  expect (window, outside) == (window, [])
}
