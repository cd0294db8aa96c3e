// What the window looks at. The camera's course decides its goal, and its aim glides toward that.
import shading { Vec2, exp, mix, vec2 }
import ../geometry/cells { between, space_middle }
import ../geometry/packing { as_drawn }
import ../picture/framing { Aim }
import ./aims
import ./challenge
import ./clock
import ./viewport { within_limits }

part camera_claims

// The camera rests at home, unless it's showing the chosen knot, or sliding or zooming has taken it
// away.
type Course = home | knot | away(Aim)

var course = Course.home
var has_asked_for_all = false
var aim = Aim {}

live goal = match @course {
  :home => @home
  :knot => aims.chosen_knot() else @home
  :away(there) => there
}

live home = if @has_asked_for_all { aims.all_of_space } else { aims.opening() }

pub live lens = @aim.lens(viewport.aspect, clock.time)
pub live shows_all = @course is :home and @lens.holds_all_of_space()

pub fn go_home() { @course = :home }

pub fn show_all() {
  @has_asked_for_all = true
  go_home()
}

pub fn show_knot() { @course = :knot }

// Zooms by a factor, and moves so that what was at one point of the window is at another.
pub fn follow_gesture(from_uv: Vec2, to_uv: Vec2, factor: F32) {
  // Trying to zoom out from all of space is no reason to leave home.
  if from_uv == to_uv and within_limits(@goal.zoom * factor) == @goal.zoom { return }
  held = @lens.place_at(from_uv)
  @aim.zoom = within_limits(@aim.zoom * factor)
  slip = held - @lens.place_at(to_uv)
  @aim.center += slip
  @course = :away(@aim)
}

// The zoom doesn't glide when the window is resized, since that would leave things outside it for a
// while.
pub fn follow_resize() {
  if @course is :away(there) {
    @course = :away(Aim { ..there, zoom: within_limits(there.zoom) })
  }

  @aim.zoom = @goal.zoom
}

// Glides toward the goal.
pub fn pass(seconds: F64) {
  progress = 1 - exp(F32(seconds) * -3)
  @aim = Aim {
    center: between(@aim.center, @goal.center, progress),
    zoom: 1 / mix(1 / @aim.zoom, 1 / @goal.zoom, progress),
  }
}
