// Space measured in cells, as the brushes, the picture and the camera measure it. The rules count
// in whole units instead. A point in cells may be any number of laps past an edge.
import shading { Vec2, floor, round, vec2 }
import ../rules/space { Place, Step, columns, height, rows, units_per_cell, width }

pub const space_size: Vec2 = vec2(columns, rows)
pub const space_middle: Vec2 = space_size / 2

// The shortest offset that leads to the same place as this one.
pub fn shortest(offset: Vec2) -> Vec2 { offset - (offset / space_size).map(round) * space_size }

// Part of the way from one place to another, through an edge if that's shorter.
pub fn between(from: Vec2, to: Vec2, progress: F32) -> Vec2 {
  from + shortest(to - from) * progress
}

expect between(vec2(511, 1), vec2(3, 253), 0.25) == vec2(512, 0)

// The same point in space itself, and not on one of its repeats.
pub fn within_space(point: Vec2) -> Vec2 { point - (point / space_size).map(floor) * space_size }

expect within_space(vec2(-1, 515)) == vec2(511, 3)

pub fn in_cells(place: Place) -> Vec2 { vec2(F32(place.x), F32(place.y)) / F32(units_per_cell) }

pub fn step_in_cells(step: Step) -> Vec2 { vec2(F32(step.x), F32(step.y)) / F32(units_per_cell) }

pub fn in_units(point: Vec2) -> Place {
  Place {
    x: (point.x * units_per_cell).to_int_clamped().floor_mod(width),
    y: (point.y * units_per_cell).to_int_clamped().floor_mod(height),
  }
}

expect in_cells(in_units(vec2(-0.5, 514.25))) == vec2(511.5, 2.25)
