// What the window looks at.
import shading { Vec2, mix, vec2 }
import ../physics/expansion { today }
import ../picture/lens { Lens, space_size }
import ./clock

// The window's width over its height.
var aspect: F32 = 1.6

pub live lens = Lens { center: space_size / 2, size: fitted_size(@aspect) / swelling(clock.time) }

pub fn resize(new_aspect: F32) { @aspect = new_aspect }

// A wide window fits all of space. A tall one would make it tiny, so that shows just the middle.
fn fitted_size(shape: F32) -> Vec2 {
  width = max(space_size.y * shape, space_size.x * min(shape, 1))
  vec2(width, width / shape)
}

// Space grows fiftyfold, which no window could show, so its picture grows by much less.
fn swelling(time: F64) -> F32 { mix(0.78, 1.14, F32(time / F64(today))) }
