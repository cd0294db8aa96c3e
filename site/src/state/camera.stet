// What the window looks at.
import shading { Vec2, clamp, exp, mix, vec2 }
import ../geometry/cells { between, space_middle, space_size }
import ../picture/aiming { Subject, aim_at }
import ../picture/framing { Aim, opening_size, zoom_to_fit }
import ../picture/screen { Screen }
import ./challenge
import ./clock
import ./easel
import ./tracing

const closest_zoom: F32 = 10

// A shape's dot reaches about this many pixels from its middle.
const dot_radius: F32 = 3

var screen = Screen { size: vec2(1280, 800) }
live aspect = @screen.aspect()

// The camera glides from its aim toward its goal. That's home, around the middle of space, unless
// it's showing the chosen knot, or sliding or zooming has taken it away.
type Course = home | knot | away(Aim)

var aim = Aim {}
var course = Course.home

live goal = match @course {
  :home => @home
  :knot => knot_aim() else @home
  :away(there) => there
}

// Home is all of space once the visitor has asked for that. Till then it's the opening view, drawn
// back if it has to be to show the chosen shape.
var wants_all = false
live farthest_zoom = zoom_to_fit(@aspect, space_size)

live home_zoom = if @wants_all {
  @farthest_zoom
} else if challenge.shape is some(shape) {
  min(zoom_to_fit(@aspect, shape.extent()), 1)
} else {
  1
}

// At the start, the opening view makes way if a control would cover any of the shape.
live home = {
  usual = Aim { zoom: @home_zoom }
  usual_lens = usual.lens(@aspect, 0.0)
  is_covered =
    challenge.outline.any(dot => not @screen.is_clear(dot, usual_lens, margin: dot_radius))
  if clock.is_at_start and not @wants_all and is_covered {
    aim_at(Subject.of_dots(challenge.outline), usual, @screen, 0.0)
  } else {
    usual
  }
}

pub live lens = @aim.lens(@aspect, clock.time)

pub live shows_all = @course is :home and @lens.holds_all_of_space()

// The visitor is never told that they see all of space when they don't.
tested claim if @shows_all { @lens.size.x >= 512 and @lens.size.y >= 256 }

// Once the camera has all but come home, each dot of the chosen shape is in the window.
tested claim if @course is :home
    and @aim.zoom < @home_zoom * 1.01
    and @lens.offset_of(space_middle).length() < 1 {
  challenge.outline.all(dot => (@lens.uv_of(@lens.offset_of(dot)) - 0.5).max_abs_component() < 0.5)
}

// The camera has all but reached its goal, in a window that's large enough for the claims below.
live has_settled = not clock.is_moving
  and (@aim.zoom / @goal.zoom - 1).abs() < 0.002
  and (@lens.offset_of(@goal.center) * @screen.size / @lens.size).length() < 1
  and [vec2(360, 550), vec2(660, 360)].any(least => @screen.size.max(least) == @screen.size)

// Until the visitor moves the view, the lit specks and their patch can be seen. If the view is as
// far out as it goes, at least their center can.
tested claim if @course is :knot and @has_settled and tracing.subject is some(lit) {
  @screen.is_clear(lit.heart, @lens)
    and (@goal.zoom == @farthest_zoom or tracing.is_all_clear(@screen, @lens))
}

// In the opening view at the start, every dot of the chosen shape can be seen and touched.
tested claim if @course is :home and @has_settled and clock.is_at_start and not @wants_all {
  challenge.outline.all(dot => @screen.is_clear(dot, @lens))
}

// The zoom doesn't glide when the window is resized, since that would leave things outside it for a
// while.
pub fn fit(new_screen: Screen) {
  is_resized = new_screen.size != @screen.size

  // A smudge changes the card's size, which mustn't move the mist under the finger.
  if new_screen == @screen or (easel.is_drawing and not is_resized) { return }
  @screen = new_screen
  if not is_resized { return }
  if @course is :away(there) {
    @course = :away(Aim { ..there, zoom: within_limits(there.zoom) })
  }

  @aim.zoom = @goal.zoom
}

pub fn go_home() { @course = :home }

pub fn show_all() {
  @wants_all = true
  go_home()
}

pub fn show_knot() { @course = :knot }

// Closes in on the patch, and makes way for wherever its specks are now.
fn knot_aim() -> Aim? {
  patch = (try tracing.shown).origins.patch
  room = opening_size(@aspect)
  zoom = clamp(min(room.x, room.y) / (patch.radius * 4 + 40), 1, closest_zoom)
  aim_at(try tracing.subject, Aim { center: patch.center, zoom }, @screen, clock.time)
}

pub fn pass(seconds: F64) {
  progress = 1 - exp(F32(seconds) * -3)
  @aim = Aim {
    center: between(@aim.center, @goal.center, progress),
    zoom: 1 / mix(1 / @aim.zoom, 1 / @goal.zoom, progress),
  }
}

// Zooms by a factor, and moves so that what was at one point of the window is at another.
pub fn follow_gesture(from_uv: Vec2, to_uv: Vec2, factor: F32) {
  // Trying to zoom out from all of space is no reason to leave home.
  if from_uv == to_uv and within_limits(@goal.zoom * factor) == @goal.zoom { return }
  held = @lens.place_at(from_uv)
  @aim.zoom = within_limits(@aim.zoom * factor)
  slip = held - @lens.place_at(to_uv)
  @aim.center += slip
  @course = :away(@aim)
}

fn within_limits(zoom: F32) -> F32 { clamp(zoom, @farthest_zoom, closest_zoom) }
