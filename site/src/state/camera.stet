// What the window looks at.
import shading { Vec2, clamp, exp, mix }
import ../picture/framing { opening_size, window_size, zoom_to_fit }
import ../picture/lens { Lens, between, space_size }
import ./challenge
import ./clock

const closest_zoom: F32 = 10

// The window's width over its height.
var aspect: F32 = 1.6

// The center may be any number of laps past an edge.
data Aim { center: Vec2 = space_size / 2, zoom: F32 = 1 }

// The camera glides from its aim toward its goal. That's home, in the middle of space, unless
// sliding, zooming or choosing a knot has taken it on a detour.
var aim = Aim {}
var detour: Aim? = none
live goal = @detour else Aim { zoom: @home_zoom }

// Home is all of space once the visitor has asked for that. Till then it's the opening view, drawn
// back if it has to be to show the chosen shape.
var wants_all = false
live farthest_zoom = zoom_to_fit(@aspect, space_size)

live home_zoom = if @wants_all {
  @farthest_zoom
} else if challenge.shape is some(shape) {
  min(zoom_to_fit(@aspect, shape.extent()), 1)
} else {
  1
}

pub live lens = Lens { center: @aim.center, size: window_size(@aspect, @aim.zoom, clock.time) }

pub live shows_all = @detour is none and @lens.holds_all_of_space()

// The visitor is never told that they see all of space when they don't.
tested claim if @shows_all { @lens.size.x >= 512 and @lens.size.y >= 256 }

// Once the camera has all but come home, each dot of the chosen shape is in the window.
tested claim if @detour is none
    and @aim.zoom < @home_zoom * 1.01
    and @lens.offset_of(space_size / 2).length() < 1 {
  challenge.outline.all(dot => (@lens.uv_of(@lens.offset_of(dot)) - 0.5).max_abs_component() < 0.5)
}

// The zoom doesn't glide here, since that would leave things outside the window for a while.
pub fn resize(new_aspect: F32) {
  if new_aspect == @aspect { return }
  @aspect = new_aspect
  if edit @detour is some(away) { away.zoom = max(away.zoom, @farthest_zoom) }
  @aim.zoom = @goal.zoom
}

pub fn go_home() { @detour = none }

pub fn show_all() {
  @wants_all = true
  go_home()
}

// Closes in on a place, until the window's shorter side spans about this many cells.
pub fn frame(place: Vec2, span: F32) {
  room = opening_size(@aspect)
  @detour = Aim { center: place, zoom: clamp(min(room.x, room.y) / span, 1, closest_zoom) }
}

pub fn pass(seconds: F64) {
  progress = 1 - exp(F32(seconds) * -3)
  @aim = Aim {
    center: between(@aim.center, @goal.center, progress),
    zoom: 1 / mix(1 / @aim.zoom, 1 / @goal.zoom, progress),
  }
}

// Zooms by a factor, and moves so that what was at one point of the window is at another.
pub fn follow_gesture(from_uv: Vec2, to_uv: Vec2, factor: F32) {
  // Trying to zoom out from all of space is no reason to leave home.
  if from_uv == to_uv and within_limits(@goal.zoom * factor) == @goal.zoom { return }
  held = @lens.place_at(from_uv)
  @aim.zoom = within_limits(@aim.zoom * factor)
  slip = held - @lens.place_at(to_uv)
  @aim.center += slip
  @detour = @aim
}

fn within_limits(zoom: F32) -> F32 { clamp(zoom, @farthest_zoom, closest_zoom) }
