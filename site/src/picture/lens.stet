// Which part of space the window shows. Everything is drawn at its offset from the lens's center,
// in cells, so space's edges stay put in the window while the matter slides through them.
import shading { Camera2d, Vec2 }
import ../geometry/cells { shortest, space_middle, space_size }

// `size` is the window's, in cells.
pub data Lens { center: Vec2, size: Vec2 }

pub fn Lens.offset_of(self, place: Vec2) -> Vec2 { shortest(place - @center) }

pub fn Lens.camera(self) -> Camera2d { Camera2d { top_left: @size * -0.5, size: @size } }

// Where an offset is in the window, from (0, 0) to (1, 1).
pub fn Lens.uv_of(self, offset: Vec2) -> Vec2 { offset / @size + 0.5 }

// The place that's drawn at a point of the window. It may be past an edge of space.
pub fn Lens.place_at(self, uv: Vec2) -> Vec2 { @center + (uv - 0.5) * @size }

pub fn Lens.holds_all_of_space(self) -> Bool {
  needed = space_size + @offset_of(space_middle).abs() * 2
  needed.x <= @size.x and needed.y <= @size.y
}
