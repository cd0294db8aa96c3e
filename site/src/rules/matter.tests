test "moving everything one cell right brings the last column round to the first" {
  var matter = Matter.even()
  matter.move(List.filled(speck_count, Step { x: units_per_cell, y: 0 }))
  expect matter.places.size == 131_072
  expect matter.places[0] == birthplace(1)
  expect matter.places[2 * columns - 1] == birthplace(columns)
}
