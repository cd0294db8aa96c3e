test "a place that leaves by any edge returns at the opposite one" {
  expect Place { x: width - 2, y: 7 }.moved(Step { x: 5, y: 0 }) == Place { x: 3, y: 7 }
  expect Place { x: 2, y: 7 }.moved(Step { x: -5, y: 0 }) == Place { x: width - 3, y: 7 }
  expect Place { x: 7, y: height - 1 }.moved(Step { x: 0, y: 1 }) == Place { x: 7, y: 0 }
  expect Place { x: 7, y: 0 }.moved(Step { x: 0, y: -1 }) == Place { x: 7, y: height - 1 }
}

test "opposite corners are a short step apart" {
  corner = Place { x: width - 1, y: height - 2 }
  expect corner.step_to(Place { x: 0, y: 0 }) == Step { x: 1, y: 2 }
  expect Place { x: 0, y: 0 }.step_to(corner) == Step { x: -1, y: -2 }
}
