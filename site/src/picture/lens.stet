// Which part of space the window shows. Everything is drawn at its offset from the lens's center,
// in cells, so space's edges stay put in the window while the matter slides through them.
import shading { Camera2d, Vec2, round, vec2 }
import ../rules/space { columns, rows }

pub const space_size: Vec2 = vec2(columns, rows)

// `size` is the window's, in cells.
pub data Lens { center: Vec2, size: Vec2 }

// The shortest offset that leads to the same place as this one.
pub fn shortest(offset: Vec2) -> Vec2 { offset - (offset / space_size).map(round) * space_size }

// Part of the way from one place to another, through an edge if that's shorter.
pub fn between(from: Vec2, to: Vec2, progress: F32) -> Vec2 {
  from + shortest(to - from) * progress
}

expect between(vec2(511, 1), vec2(3, 253), 0.25) == vec2(512, 0)

pub fn Lens.offset_of(self, place: Vec2) -> Vec2 { shortest(place - @center) }

pub fn Lens.camera(self) -> Camera2d { Camera2d { top_left: @size * -0.5, size: @size } }

// Where an offset is in the window, from (0, 0) to (1, 1).
pub fn Lens.uv_of(self, offset: Vec2) -> Vec2 { offset / @size + 0.5 }

// The place that's drawn at a point of the window. It may be past an edge of space.
pub fn Lens.place_at(self, uv: Vec2) -> Vec2 { @center + (uv - 0.5) * @size }

pub fn Lens.holds_all_of_space(self) -> Bool {
  needed = space_size + @offset_of(space_size / 2).abs() * 2
  needed.x <= @size.x and needed.y <= @size.y
}
