import ../rules/space { Step }

test "a knot that lies across an edge is centered there, and not in the middle of space" {
  places = [Place { x: 3 * units_per_cell, y: 0 }, Place { x: space.width - units_per_cell, y: 0 }]
  knot = Knot(7, places, false)
  expect knot.center == vec2(1, 0) and knot.radius == 2
}

test "a knot is measured the same wherever it lies, and whichever speck is first" (
  corner: Place,
  first: u8,
) {
  // The corners of a rectangle that's 6 cells by 8 are 5 from its middle.
  places = List.filled_by(4, k => corner.moved(Step {
    x: i32((k + first) % 2 * 6 * units_per_cell),
    y: i32((k + first) / 2 % 2 * 8 * units_per_cell),
  }))

  knot = Knot(0, places, false)
  expect shortest(knot.center - in_cells(corner.x, corner.y) - vec2(3, 4)).length() < 0.001
  expect (knot.radius - 5).abs() < 0.001
}

fn knot_at(x: F32, y: F32, radius: F32) -> Knot {
  Knot { id: 0, size: 48, center: vec2(x, y), radius, has_just_merged: false }
}

test "a touch chooses the knot whose rim is nearest, if that's within reach" {
  knots = [knot_at(100, 100, 1), knot_at(110, 100, 5)]
  expect [92.5, 93.5, 102.5, 103.5, 120.5, 121.5].map(x => nearest(knots, vec2(F32(x), 100), 6))
    == [none, 0, 0, 1, 1, none]
  expect nearest([], vec2(100, 100), 6) is none
}

test "a touch reaches through each edge, and from any number of laps away" {
  knots = [knot_at(256, 128, 1), knot_at(1, 1, 1), knot_at(511, 60, 1), knot_at(60, 255, 1)]
  touches = [vec2(510, 1), vec2(1, 254), vec2(510, 254), vec2(2, 60), vec2(60, 2), vec2(-256, 640)]
  expect touches.map(place => nearest(knots, place, 6)) == [1, 1, 1, 2, 3, 0]
}

test "a small knot can be touched though it's within a larger one's radius" {
  knots = [knot_at(100, 100, 5), knot_at(103, 100, 1)]
  expect nearest(knots, vec2(103, 100), 6) == 1 and nearest(knots, vec2(100, 100), 6) == 0
}
