// The marks that a visitor can make. Places and lengths here are in cells.
import math { tau }
import shading { Vec2, direction, noise, smoothstep, vec2 }
import ../geometry/cells { within_space }
import ../rules/imprint { Imprint, deepest }
import ../rules/space { cell_at }

pub const fingertip_radius: F32 = 11
const dab_spacing: F32 = 2
const ridge_spacing: F32 = 21

// A mark's `depth` runs from -1 to 1, and its `firmness` from 0 to 1.
data Mark { depth: F32, firmness: F32 }

// Presses each cell within reach, by what `mark_at` says for its offset from the center.
fn stamp(edit imprint: Imprint, center: Vec2, reach: F32, mark_at: fn(Vec2) -> Mark) {
  for y in (center.y - reach).to_int_clamped()..=(center.y + reach).to_int_clamped() {
    for x in (center.x - reach).to_int_clamped()..=(center.x + reach).to_int_clamped() {
      mark = mark_at(vec2(F32(x), F32(y)) - center)
      depth = i16((mark.depth * deepest).to_int_clamped(-deepest, deepest))
      imprint.press(cell_at(x, y), depth, (mark.firmness * 100).to_int_clamped(0, 100))
    }
  }
}

// One touch of a fingertip. A depth of 1 gathers matter, and -1 spreads it.
pub fn dab(edit imprint: Imprint, at: Vec2, depth: F32, firmness: F32 = 0.8) {
  stamp(edit imprint, at, fingertip_radius, offset => Mark {
    depth,
    firmness: firmness * smoothstep(fingertip_radius, 0, offset.length()),
  })
}

// Returns where it last dabbed, for the next stroke to go on from. That keeps the dabs evenly
// spaced, however slowly the finger moves.
pub fn stroke(edit imprint: Imprint, from: Vec2, to: Vec2, depth: F32) -> ignorable Vec2 {
  var at = from
  while (to - at).length() >= dab_spacing {
    at += (to - at).normalize_or_zero() * dab_spacing
    dab(edit imprint, at, depth, firmness: 0.3)
  }

  at
}

// A whorl: one ridge that winds outward in a slightly wobbly oval.
pub fn thumbprint(edit imprint: Imprint, center: Vec2, radius: F32) {
  // The wobble goes by the place in space, whichever repeat was pressed.
  inside = within_space(center)
  stamp(edit imprint, center, radius, offset => {
    oval = offset.rotate(direction(0.45)) * vec2(1, 1.3)
    wobble = noise((inside + offset) / 45) * 0.7
    turns = oval.length() / ridge_spacing - oval.y.atan2(oval.x) / tau + wobble
    Mark {
      depth: (turns * tau).cos(),
      firmness: 0.85 * smoothstep(radius, radius * 0.7, oval.length()),
    }
  })
}
