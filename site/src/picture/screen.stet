// What hides the sky. A Screen is measured in pixels, from the window's top left corner.
import shading { Vec2 }
import ./lens { Lens }

pub data Area { low: Vec2, high: Vec2 }

pub fn Area.size(self) -> Vec2 { @high - @low }
pub fn Area.middle(self) -> Vec2 { (@low + @high) / 2 }
pub fn Area.grown(self, margin: F32) -> Area { Area { low: @low - margin, high: @high + margin } }
pub fn Area.is_empty(self) -> Bool { not (@low.x < @high.x and @low.y < @high.y) }

pub fn Area.has(self, point: Vec2) -> Bool {
  @low.x <= point.x < @high.x and @low.y <= point.y < @high.y
}

// `controls` has the card, the panels and the buttons. The sky shows through the heading's `words`,
// and can be touched there.
pub data Screen { size: Vec2, controls: List<Area> = [], words: List<Area> = [] }

pub fn Screen.aspect(self) -> F32 { @size.x / @size.y }

// Whether a place is drawn in the window, and at least a margin from any control.
pub fn Screen.is_clear(self, place: Vec2, lens: Lens, margin: F32 = 0) -> Bool {
  point = lens.uv_of(lens.offset_of(place)) * @size
  Area { low: Vec2.zero(), high: @size }.has(point)
    and not @controls.any(control => control.grown(margin).has(point))
}
