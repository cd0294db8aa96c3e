// An upright rectangle. It has no unit of its own, so whoever keeps one says if it's in cells or
// pixels.
import shading { Vec2, vec2 }

pub data Area { low: Vec2, high: Vec2 }

pub fn Area.size(self) -> Vec2 { @high - @low }
pub fn Area.middle(self) -> Vec2 { (@low + @high) / 2 }
pub fn Area.grown(self, margin: F32) -> Area { Area { low: @low - margin, high: @high + margin } }
pub fn Area.is_empty(self) -> Bool { not (@low.x < @high.x and @low.y < @high.y) }

pub fn Area.has(self, point: Vec2) -> Bool {
  @low.x <= point.x < @high.x and @low.y <= point.y < @high.y
}

// What's left of it on each side of a cover. The parts may overlap.
pub fn Area.parts_beside(self, cover: Area) -> List<Area> {
  if not @overlaps(cover) { return [self] }
  parts: List<Area> = [
    Area { low: @low, high: vec2(cover.low.x, @high.y) },
    Area { low: vec2(cover.high.x, @low.y), high: @high },
    Area { low: @low, high: vec2(@high.x, cover.low.y) },
    Area { low: vec2(@low.x, cover.high.y), high: @high },
  ]

  parts.filter(part => not part.is_empty())
}

pub fn Area.overlaps(self, other: Area) -> Bool {
  @low.x < other.high.x
    and other.low.x < @high.x
    and @low.y < other.high.y
    and other.low.y < @high.y
}

pub spec fn Area.is_inside(self, other: Area) -> Bool {
  other.low.x <= @low.x
    and @high.x <= other.high.x
    and other.low.y <= @low.y
    and @high.y <= other.high.y
}
