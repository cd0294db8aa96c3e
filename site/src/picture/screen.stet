// What hides the sky. A Screen is measured in pixels, from the window's top left corner.
import shading { Vec2 }
import ../geometry/area { Area }
import ./lens { Lens }

// `controls` has the card, the panels and the buttons. The sky shows through the heading's `words`,
// and can be touched there.
pub data Screen { size: Vec2, controls: List<Area> = [], words: List<Area> = [] }

pub fn Screen.aspect(self) -> F32 { @size.x / @size.y }

// Whether a place is drawn in the window, and at least a margin from any control.
pub fn Screen.is_clear(self, place: Vec2, lens: Lens, margin: F32 = 0) -> Bool {
  point = lens.uv_of(lens.offset_of(place)) * @size
  Area { low: Vec2.zero(), high: @size }.has(point)
    and not @controls.any(control => control.grown(margin).has(point))
}

// Any rectangle of the window that nothing covers is inside one of these. They may overlap.
pub fn clearings(window: Area, covers: [Area]) -> List<Area> {
  claim every clearing in result {
    clearing.is_inside(window) and every cover in covers { not clearing.overlaps(cover) }
  }

  var found: List<Area> = if window.is_empty() { [] } else { [window] }
  for k, cover in covers {
    invariant every clearing in found {
      clearing.is_inside(window) and every earlier in covers[..k] { not clearing.overlaps(earlier) }
    }

    found = found.flat_map(clearing => clearing.parts_beside(cover))
  }

  found
}
