// What the page should show, and where, worked out away from it. The sums for pixels are the tests'
// own, and mustn't be shared with the camera that they check.
import shading { Vec2, vec2 }
import ../history/history { History }
import ../history/snapshot { Snapshot }
import ../mist/mist { Mist }
import ../physics/gravity { Gravity }

// Works out the opening mist's history away from the page, to learn where things should be drawn.
pub fn foresee(ticks: Int, gravity: Gravity = :ours) -> (History, Snapshot) {
  var history = History(Mist.opening())
  var snapshot = history.begin(Mist.opening(), gravity)
  for _ in 0..ticks { snapshot = history.advance() }
  (history, snapshot)
}

// Today's largest knot, which has 1,013 specks.
pub const isena: Vec2 = vec2(493.8, 228.6)

// Space's 512 cells take up 780 of the window's 1,000 pixels at first, and 1,140 today.
pub fn pixel_of(place: Vec2, tick: Int) -> (Int, Int) {
  scale = (780 + 360 * F32(tick) / 160) / 512
  (
    (500 + (place.x - 256) * scale).to_int_clamped(),
    (350 + (place.y - 128) * scale).to_int_clamped(),
  )
}

// Where a place is drawn when so many cells across and down are fitted into a window. They have 4%
// to spare today.
pub fn fitted_pixel_of(
  place: Vec2,
  tick: Int,
  window: (Int, Int),
  extent: Vec2 = vec2(512, 256),
) -> (Int, Int) {
  size = vec2(F32(window.0), F32(window.1))
  scale = min(size.x / extent.x, size.y / extent.y) / 1.04 * (780 + 360 * F32(tick) / 160) / 1140
  pixel = size / 2 + (place - vec2(256, 128)) * scale
  (pixel.x.floor().to_int_clamped(), pixel.y.floor().to_int_clamped())
}
