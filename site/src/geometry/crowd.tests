import ../rules/space { Step }
import ./cells { shortest }

test "a crowd that lies across an edge is centered there, and not in the middle of space" {
  places = [Place { x: 3 * units_per_cell, y: 0 }, Place { x: space.width - units_per_cell, y: 0 }]
  crowd = Crowd(places)
  expect crowd.center == vec2(1, 0) and crowd.radius == 2
}

test "a crowd is measured the same wherever it lies, and whichever speck is first" (
  corner: Place,
  first: u8,
) {
  // The corners of a rectangle that's 6 cells by 8 are 5 from its middle.
  places = List.filled_by(4, k => corner.moved(Step {
    x: i32((k + first) % 2 * 6 * units_per_cell),
    y: i32((k + first) / 2 % 2 * 8 * units_per_cell),
  }))

  crowd = Crowd(places)
  expect shortest(crowd.center - in_cells(corner) - vec2(3, 4)).length() < 0.001
  expect (crowd.radius - 5).abs() < 0.001
}

test "a crowd that's over half as tall as space is centered, whichever speck is first" (
  corner: Place,
  first: u8,
) {
  places = List.filled_by(201, k => corner.moved(Step {
    x: 0,
    y: i32((k + first) % 201 * units_per_cell),
  }))

  center = Crowd(places).center
  expect shortest(center - in_cells(corner) - vec2(0, 100)).length() < 0.01
}
