// What hides the sky. A Screen is measured in pixels, from the window's top left corner.
import shading { Vec2, vec2 }
import ./lens { Lens }

pub data Area { low: Vec2, high: Vec2 }

pub fn Area.size(self) -> Vec2 { @high - @low }
pub fn Area.middle(self) -> Vec2 { (@low + @high) / 2 }
pub fn Area.grown(self, margin: F32) -> Area { Area { low: @low - margin, high: @high + margin } }
pub fn Area.is_empty(self) -> Bool { not (@low.x < @high.x and @low.y < @high.y) }

pub fn Area.has(self, point: Vec2) -> Bool {
  @low.x <= point.x < @high.x and @low.y <= point.y < @high.y
}

// `controls` has the card, the panels and the buttons. The sky shows through the heading's `words`,
// and can be touched there.
pub data Screen { size: Vec2, controls: List<Area> = [], words: List<Area> = [] }

pub fn Screen.aspect(self) -> F32 { @size.x / @size.y }

// Whether a place is drawn in the window, and at least a margin from any control.
pub fn Screen.is_clear(self, place: Vec2, lens: Lens, margin: F32 = 0) -> Bool {
  point = lens.uv_of(lens.offset_of(place)) * @size
  Area { low: Vec2.zero(), high: @size }.has(point)
    and not @controls.any(control => control.grown(margin).has(point))
}

// Any rectangle of the window that nothing covers is inside one of these. They may overlap.
pub fn clearings(window: Area, covers: [Area]) -> List<Area> {
  claim every clearing in result {
    clearing.is_inside(window) and every cover in covers { not clearing.overlaps(cover) }
  }

  var found: List<Area> = if window.is_empty() { [] } else { [window] }
  for k, cover in covers {
    invariant every clearing in found {
      clearing.is_inside(window) and every earlier in covers[..k] { not clearing.overlaps(earlier) }
    }

    found = found.flat_map(clearing => clearing.parts_beside(cover))
  }

  found
}

fn Area.parts_beside(self, cover: Area) -> List<Area> {
  if not @overlaps(cover) { return [self] }
  parts: List<Area> = [
    Area { low: @low, high: vec2(cover.low.x, @high.y) },
    Area { low: vec2(cover.high.x, @low.y), high: @high },
    Area { low: @low, high: vec2(@high.x, cover.low.y) },
    Area { low: vec2(@low.x, cover.high.y), high: @high },
  ]

  parts.filter(part => not part.is_empty())
}

fn Area.overlaps(self, other: Area) -> Bool {
  @low.x < other.high.x
    and other.low.x < @high.x
    and @low.y < other.high.y
    and other.low.y < @high.y
}

spec fn Area.is_inside(self, other: Area) -> Bool {
  other.low.x <= @low.x
    and @high.x <= other.high.x
    and other.low.y <= @low.y
    and @high.y <= other.high.y
}
