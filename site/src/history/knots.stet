// A cluster as the page knows it.
import shading { Vec2 }
import ../geometry/crowd { Crowd }
import ../rules/space { Place }

// The center is in cells. `has_just_merged` is true if it swallowed another this tick.
pub data Knot { id: Int, size: Int, center: Vec2, has_just_merged: Bool }

pub fn Knot.new(id: Int, places: [Place], has_just_merged: Bool) -> Knot {
  claim result.id == id and result.size == places.size and result.has_just_merged == has_just_merged

  Knot { id, size: places.size, center: Crowd(places).center, has_just_merged }
}

// A knot of so many specks is ringed at this radius, and can be touched anywhere inside that.
pub fn ring_radius(size: F32) -> F32 { 1.5 + size.sqrt() * 0.2 }
