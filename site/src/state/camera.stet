// What the window looks at.
import shading { Vec2, clamp, exp, mix, vec2 }
import ../physics/expansion { today }
import ../picture/lens { Lens, shortest, space_size }
import ./clock

const closest_zoom: F32 = 10

// The window's width over its height.
var aspect: F32 = 1.6

// The center may be any number of laps past an edge.
data Aim { center: Vec2 = space_size / 2, zoom: F32 = 1 }

// The camera glides from its aim toward its goal.
var aim = Aim {}
var goal = Aim {}

pub live lens = Lens {
  center: @aim.center,
  size: fitted_size(@aspect) / (swelling(clock.time) * @aim.zoom),
}

pub live shows_all = @goal.zoom == 1 and shortest(@goal.center - space_size / 2).length() < 1

// The visitor is never told that they see all of space when they don't.
tested claim if @shows_all { @lens.size.x >= 512 and @lens.size.y >= 256 }

pub fn resize(new_aspect: F32) { @aspect = new_aspect }

fn glide_to(place: Vec2, zoom: F32) {
  @goal = Aim {
    center: @aim.center + shortest(place - @aim.center),
    zoom: clamp(zoom, 1, closest_zoom),
  }
}

pub fn show_all() { glide_to(space_size / 2, 1) }

// Closes in on a place, until the window's shorter side spans about this many cells.
pub fn frame(place: Vec2, span: F32) {
  whole = fitted_size(@aspect)
  glide_to(place, min(whole.x, whole.y) / span)
}

pub fn pass(seconds: F64) {
  progress = 1 - exp(F32(seconds) * -3)
  @aim = Aim {
    center: @aim.center.mix(@goal.center, progress),
    zoom: 1 / mix(1 / @aim.zoom, 1 / @goal.zoom, progress),
  }
}

// Zooms by a factor, and moves so that what was at one point of the window is at another.
pub fn follow_gesture(from_uv: Vec2, to_uv: Vec2, factor: F32) {
  held = @lens.place_at(from_uv)
  @aim.zoom = clamp(@aim.zoom * factor, 1, closest_zoom)
  slip = held - @lens.place_at(to_uv)
  @aim.center += slip
  @goal = @aim
}

// A wide window fits all of space. A tall one would make it tiny, so that shows just the middle.
fn fitted_size(shape: F32) -> Vec2 {
  width = max(space_size.y * shape, space_size.x * min(shape, 1))
  vec2(width, width / shape)
}

// Space grows fiftyfold, which no window could show, so its picture grows by much less.
fn swelling(time: F64) -> F32 { mix(0.78, 1.14, F32(time / F64(today))) }
