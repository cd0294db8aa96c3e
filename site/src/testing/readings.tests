// What a test can read from the page: its words, its picture and its layout.
import test_tabs { BoundingBox, BrowserTab, TestColor, css, wait }
import ../mist/shapes { Shape }
import ./forecasts { pixel_of }

// The words.

pub fn caption(tab: BrowserTab) -> Text { tab.texts(css("hgroup p"))[0] }

pub fn census(tab: BrowserTab) -> List<Text> { tab.texts(css(".census dd")) }

// The choices of gravity that show as chosen.
pub fn chosen_gravity(tab: BrowserTab) -> List<Text> {
  tab.texts(css(".gravity [aria-pressed=true]"))
}

// The gravities that the page says it's under.
pub fn named_gravity(tab: BrowserTab) -> List<Text> {
  names: List<Text> = ["Half gravity", "Ours gravity", "Double gravity"]
  names.filter(words => tab.screen().contains(words))
}

// The picture.

// The GPU in a test takes about a second for each frame, so it only draws when a test asks to look.
// This gives the worker a frame to catch up, and draws the next.
pub fn look(tab: BrowserTab) {
  wait(250ms)
  tab.set_gpu_drawing(true)
  wait(250ms)
  tab.set_gpu_drawing(false)
}

pub fn color(tab: BrowserTab, x: Int, y: Int) -> TestColor {
  tab.color_at(css("canvas"), F64(x), F64(y))
}

// A pixel's corner can be read as the next pixel, which matters for something as small as a dot.
pub fn exact_color(tab: BrowserTab, at: (Int, Int)) -> TestColor {
  tab.color_at(css("canvas"), F64(at.0) + 0.5, F64(at.1) + 0.5)
}

pub fn brightness(tab: BrowserTab, x: Int, y: Int) -> Int {
  seen = color(tab, x, y)
  seen.r + seen.g + seen.b
}

pub type DotLook = plain | covered | missed

// In the middle, a covered dot is deep mint and a plain one is pale. A missed one has red around
// it.
pub fn dot_look(tab: BrowserTab, at: (Int, Int)) -> DotLook? {
  middle = exact_color(tab, at)
  if middle.g > max(middle.r + 110, 200) { return :covered }
  if middle.g > max(middle.r + 20, 180) { return :plain }
  for away in [3, 2, 4] {
    for (across, down) in [(away, 0), (-away, 0), (0, away), (0, -away)] {
      seen = exact_color(tab, (at.0 + across, at.1 + down))
      if seen.r > 200 and max(seen.g, seen.b) < 115 { return :missed }
    }
  }

  none
}

pub fn dot_looks(tab: BrowserTab, shape: Shape, tick: Int) -> List<DotLook?> {
  shape.outline().map(dot => dot_look(tab, pixel_of(dot, tick)))
}

// The layout.

pub fn middle_of(box: BoundingBox) -> (Int, Int) {
  ((box.x + box.width / 2.0).to_int_clamped(), (box.y + box.height / 2.0).to_int_clamped())
}
