// Where a crowd of specks is, and how large, in cells. A knot is one crowd, and its patch another.
import shading { Vec2, vec2 }
import ../rules/space { Place, columns, height, rows, units_per_cell, width }
import ./area { Area }
import ./cells { in_cells, in_units, step_in_cells }

// `size` counts the specks, and `radius` is their root mean square distance from the center.
pub data Crowd { size: Int, center: Vec2, radius: F32 }

pub fn Crowd.new(places: [Place]) -> Crowd {
  claim result.size == places.size

  anchor = anchor_for(places)
  offsets = places.map(place => step_in_cells(anchor.step_to(place)))
  var middle: Vec2 = Vec2.zero()
  for offset in offsets { middle += offset / F32(places.size) }

  radius = (offsets.sum(offset => (offset - middle).length_squared()) / F32(places.size)).sqrt()
  Crowd { size: places.size, center: in_cells(anchor) + middle, radius }
}

// A crowd may lie across an edge, so its specks are measured from one of their own. But from the
// rim of a very large one, the shortest way to the far side would be around the back of space.
fn anchor_for(places: [Place]) -> Place {
  first = places[0]
  is_small = places.all(place => {
    step = first.step_to(place)
    step.x.abs() < width / 4 and step.y.abs() < height / 4
  })

  if is_small { first } else { in_units(bounds_of(places).middle()) }
}

// The smallest rectangle of whole cells that has all of these places. It may run past an edge.
pub fn bounds_of(places: [Place]) -> Area {
  var in_column = List.filled(columns, false), in_row = List.filled(rows, false)
  for place in places {
    in_column[place.x / units_per_cell] = true
    in_row[place.y / units_per_cell] = true
  }

  (left, right) = all_but_widest_gap(in_column)
  (top, bottom) = all_but_widest_gap(in_row)
  Area { low: vec2(F32(left), F32(top)), high: vec2(F32(right), F32(bottom)) }
}

// It goes round twice, since the gap may lie across the edge.
fn all_but_widest_gap(is_taken: [Bool]) -> (Int, Int) {
  lap = is_taken.size
  var gap = 0, widest = 0, start = 0
  for k in 0..2 * lap {
    gap = if is_taken[k % lap] { 0 } else { gap + 1 }
    if gap > widest { (widest, start) = (gap, (k + 1) % lap) }
  }

  (start, start + lap - widest)
}
