// Where a knot is, and how large.
import shading { Vec2, vec2 }
import ../picture/screen { Area }
import ../rules/space { Place, columns, height, rows, units_per_cell, width }

// The center and the radius are in cells. `has_just_merged` is true if it swallowed another this
// tick.
pub data Knot { id: Int, size: Int, center: Vec2, radius: F32, has_just_merged: Bool }

pub fn Knot.new(id: Int, places: [Place], has_just_merged: Bool) -> Knot {
  claim result.id == id and result.size == places.size and result.has_just_merged == has_just_merged

  origin = origin_for(places)
  offsets = places.map(place => in_cells(origin.step_to(place).x, origin.step_to(place).y))
  var middle: Vec2 = Vec2.zero()
  for offset in offsets { middle += offset / F32(places.size) }

  radius = (offsets.sum(offset => (offset - middle).length_squared()) / F32(places.size)).sqrt()
  Knot {
    id,
    size: places.size,
    center: in_cells(origin.x, origin.y) + middle,
    radius,
    has_just_merged,
  }
}

// A knot may lie across an edge, so its specks are measured from one of their own. But from the rim
// of a very large patch, the shortest way to the far side would be around the back of space.
fn origin_for(places: [Place]) -> Place {
  first = places[0]
  is_small = places.all(place => {
    step = first.step_to(place)
    step.x.abs() < width / 4 and step.y.abs() < height / 4
  })

  if is_small { return first }
  middle = bounds_of(places).middle() * units_per_cell
  Place {
    x: middle.x.to_int_clamped().floor_mod(width),
    y: middle.y.to_int_clamped().floor_mod(height),
  }
}

// The smallest rectangle of whole cells that has all of these places. It may run past an edge.
pub fn bounds_of(places: [Place]) -> Area {
  var in_column = List.filled(columns, false), in_row = List.filled(rows, false)
  for place in places {
    in_column[place.x / units_per_cell] = true
    in_row[place.y / units_per_cell] = true
  }

  (left, right) = all_but_widest_gap(in_column)
  (top, bottom) = all_but_widest_gap(in_row)
  Area { low: vec2(F32(left), F32(top)), high: vec2(F32(right), F32(bottom)) }
}

// It goes round twice, since the gap may lie across the edge.
fn all_but_widest_gap(is_taken: [Bool]) -> (Int, Int) {
  lap = is_taken.size
  var gap = 0, widest = 0, start = 0
  for k in 0..2 * lap {
    gap = if is_taken[k % lap] { 0 } else { gap + 1 }
    if gap > widest { (widest, start) = (gap, (k + 1) % lap) }
  }

  (start, start + lap - widest)
}

fn in_cells(x: Int, y: Int) -> Vec2 { vec2(F32(x), F32(y)) / F32(units_per_cell) }
