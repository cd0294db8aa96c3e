// The views that the camera can head for by itself.
import shading { clamp }
import ../geometry/packing { place_of }
import ../picture/aiming { Subject, aim_at }
import ../picture/framing { Aim, opening_size, zoom_to_fit }
import ../rules/clusters { unlit }
import ../rules/matter { birthplace }
import ../rules/space { Place }
import ./challenge
import ./clock
import ./cosmos
import ./tracing
import ./viewport

// A shape's dot reaches about this many pixels from its middle.
const dot_radius: F32 = 3

pub live all_of_space = Aim { zoom: viewport.farthest_zoom }

// The opening view draws back if it has to, to show the chosen shape.
pub live opening_zoom: F32 = if challenge.shape is some(shape) {
  min(zoom_to_fit(viewport.aspect, shape.extent()), 1)
} else {
  1
}

// At the start, it also makes way if a control would cover any of the shape.
pub fn opening() -> Aim {
  usual = Aim { zoom: @opening_zoom }
  usual_lens = usual.lens(viewport.aspect, 0.0)
  is_covered =
    challenge.outline.any(dot => not viewport.screen.is_clear(dot, usual_lens, margin: dot_radius))
  if clock.is_at_start and is_covered {
    aim_at(Subject.of_dots(challenge.outline), usual, viewport.screen, 0.0)
  } else {
    usual
  }
}

// Closes in on the chosen knot's patch, and makes way for wherever its specks are now.
pub fn chosen_knot() -> Aim? {
  patch = (try tracing.shown).origins.patch
  room = opening_size(viewport.aspect)
  zoom = clamp(min(room.x, room.y) / (patch.radius * 4 + 40), 1, viewport.closest_zoom)
  aim_at(try @knot_subject, Aim { center: patch.center, zoom }, viewport.screen, clock.time)
}

pub live knot_subject: Subject? = if @lit_specks.is_empty() {
  none
} else {
  Subject.of_specks(@lit_places, @patch_places)
}

live lit_specks: List<Int> = if tracing.shown is some(traced) {
  lit = traced.origins.lit
  List.filled_by(lit.size, speck => speck).filter(speck => lit[speck] != unlit)
} else {
  []
}

pub live patch_places: List<Place> = @lit_specks.map(birthplace)

// At the start, the specks are within about a cell of their patch, and a smudge hardly moves them.
pub live lit_places: List<Place> = if clock.tick > 0
    and cosmos.snapshots.get(clock.tick) is some(now) {
  @lit_specks.map(speck => place_of(now.places[speck]))
} else {
  @patch_places
}
