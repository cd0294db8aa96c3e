import ../geometry/packing { pack }
import ../rules/matter { Matter, birthplace, speck_count }
import ../rules/space { Step }

test "a dot is covered by one speck more than the mean, anywhere in its 9 by 9 cells" {
  // The star's first dot is its top tip, in the cell at (256, 36).
  for (x, y, is_inside) in [
    (252, 32, true),
    (260, 40, true),
    (251, 36, false),
    (261, 36, false),
    (256, 31, false),
    (256, 41, false),
  ] {
    var places = Matter.even().places.map(pack)
    places[0] = pack(birthplace(cell_at(x, y)))
    expect Score(:star, places).dots[0].is_covered == is_inside
  }
}

// The star's top tip, once even matter has all been moved by so many quarters of a cell.
fn tip_after_shift(across: i32, down: i32) -> Dot {
  var matter = Matter.even()
  matter.move(List.filled(speck_count, Step { x: across * 8192, y: down * 8192 }))
  Score(:star, matter.places.map(pack)).dots[0]
}

test "an arrow's tail is upstream of its dot, by the shortest way" {
  expect (tip_after_shift(10, 40).tail() - vec2(253.5, 26)).length() < 0.001

  // These specks all leave by the top edge, or by the right one.
  expect tip_after_shift(0, -200).drift == vec2(0, -50)
  expect tip_after_shift(1600, 0).drift == vec2(-112, 0)
}

test "a drift of under one cell has no arrow, and nor does a covered dot" {
  expect not tip_after_shift(3, 2).has_arrow()
  expect tip_after_shift(3, 3).has_arrow() and tip_after_shift(0, -4).has_arrow()
  expect not Dot { ..tip_after_shift(10, 40), is_covered: true }.has_arrow()
}

test "the drift is the mean move of just the 81 specks that began around the dot" {
  var places = Matter.even().places.map(pack)
  for (x, y) in [(252, 32), (260, 40), (251, 36), (256, 41)] {
    places[cell_at(x, y)] = pack(birthplace(cell_at(x + 81, y)))
  }

  expect Score(:star, places).dots[0].drift == vec2(2, 0)
}
