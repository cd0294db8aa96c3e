// Where a knot is, and how large.
import shading { Vec2, vec2 }
import ../rules/space { Place, units_per_cell }

// The center and the radius are in cells. `has_just_merged` is true if it swallowed another this
// tick.
pub data Knot { id: Int, size: Int, center: Vec2, radius: F32, has_just_merged: Bool }

// A knot may lie across an edge, so its specks are measured from one of their own.
pub fn Knot.new(id: Int, places: [Place], has_just_merged: Bool) -> Knot {
  claim result.id == id and result.size == places.size and result.has_just_merged == has_just_merged

  origin = places[0]
  offsets = places.map(place => in_cells(origin.step_to(place).x, origin.step_to(place).y))
  var middle: Vec2 = Vec2.zero()
  for offset in offsets { middle += offset / F32(places.size) }

  radius = (offsets.sum(offset => (offset - middle).length_squared()) / F32(places.size)).sqrt()
  Knot {
    id,
    size: places.size,
    center: in_cells(origin.x, origin.y) + middle,
    radius,
    has_just_merged,
  }
}

fn in_cells(x: Int, y: Int) -> Vec2 { vec2(F32(x), F32(y)) / F32(units_per_cell) }
