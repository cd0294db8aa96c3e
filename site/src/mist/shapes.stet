// Shapes to try to grow.
import math { tau }
import shading { Vec2, cos, direction, floor, fract, sin, vec2 }
import ../geometry/cells { space_middle }

const point_spacing: F32 = 5

pub table Shape | label: Str {
  heart         | "Heart"
  star          | "Star"
  spiral        | "Spiral"
  bow           | "Bow"
}

// Evenly spaced points along the shape, in cells.
pub fn Shape.outline(self) -> List<Vec2> {
  var points = List<Vec2>()
  for thousandths in 0..1000 {
    point = space_middle + @point_at(F32(thousandths) / 1000)
    if points.last() is some(last) and (point - last).length() < point_spacing { continue }
    points.push(point)
  }

  points
}

// The size of the smallest box around the middle of space that has the whole outline in it.
pub fn Shape.extent(self) -> Vec2 {
  var reach: Vec2 = Vec2.zero()
  for point in @outline() { reach = reach.max((point - space_middle).abs()) }
  reach * 2
}

// `along` runs from 0 to 1.
fn Shape.point_at(self, along: F32) -> Vec2 {
  angle = along * tau
  match self {
    :heart => vec2(
      16 * sin(angle).powi(3),
      5 * cos(2 * angle) + 2 * cos(3 * angle) - 13 * cos(angle) - 2,
    ) * 6
    :star =>
      star_corner(floor(along * 10)).mix(star_corner(floor(along * 10) + 1), fract(along * 10))
    :spiral => direction(along.sqrt() * 2.25 * tau) * vec2(125, 92) * along.sqrt()
    :bow => vec2(cos(angle) * 150, sin(2 * angle) * 62)
  }
}

fn star_corner(number: F32) -> Vec2 {
  radius: F32 = if fract(number / 2) == 0 { 100 } else { 48 }
  direction((number / 10 - 0.25) * tau) * radius + vec2(0, 8)
}
