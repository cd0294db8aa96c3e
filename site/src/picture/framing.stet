// How much of space a window shows. `aspect` is the window's width over its height, and a zoom of 1
// is the view that the page opens with.
import shading { Vec2, mix, vec2 }
import ../geometry/cells { space_middle, space_size }
import ../physics/expansion { today }
import ./lens { Lens }

// Space grows fiftyfold, which no window could show, so its picture grows by much less.
const first_swelling: F32 = 0.78
const last_swelling: F32 = 1.14

// What's fitted into the window gets this much more room than it takes up today.
const elbow_room: F32 = 1.04

// The center may be any number of laps past an edge.
pub data Aim { center: Vec2 = space_middle, zoom: F32 = 1 }

pub fn Aim.lens(self, aspect: F32, time: F64) -> Lens {
  Lens { center: @center, size: window_size(aspect, @zoom, time) }
}

// The window's size, in cells.
pub fn window_size(aspect: F32, zoom: F32, time: F64) -> Vec2 {
  swelling = mix(first_swelling, last_swelling, F32(time / F64(today)))
  opening_size(aspect) / (swelling * zoom)
}

// A tall window would make all of space tiny, so that opens on just the middle.
pub fn opening_size(aspect: F32) -> Vec2 {
  width = max(space_size.y * aspect, space_size.x * min(aspect, 1))
  vec2(width, width / aspect)
}

// The zoom at which something that's so many cells across and down stays in the window, however far
// the clock runs.
pub fn zoom_to_fit(aspect: F32, extent: Vec2) -> F32 {
  room = opening_size(aspect)
  min(room.x / extent.x, room.y / extent.y) / (last_swelling * elbow_room)
}

pub proof fn what_is_fitted_stays_in_the_window(aspect: F32, extent: Vec2, time: F64) {
  require 0.0001 <= aspect <= 10_000 and 0.0 <= time <= F64(today)
  require 1 <= extent.x <= 512 and 1 <= extent.y <= 256

  spec size = window_size(aspect, zoom_to_fit(aspect, extent), time)
  claim extent.x <= size.x and extent.y <= size.y

  // It isn't fitted by making it tiny: today, it all but fills the window one way or the other.
  claim if time == F64(today) { size.x <= extent.x * 1.05 or size.y <= extent.y * 1.05 }
}
