test "specks are close up to 12,288 units apart, as the crow flies" {
  origin = Place { x: 0, y: 0 }
  expect are_close(origin, Place { x: 12_288, y: 0 })
  expect not are_close(origin, Place { x: 12_289, y: 0 })
  expect are_close(origin, Place { x: 8688, y: 8688 })
  expect not are_close(origin, Place { x: 8689, y: 8689 })
}

test "neighbors are found across the edges and the corner" {
  places = [
    Place { x: 10, y: 10 },
    Place { x: width - 10, y: 10 },
    Place { x: width / 2, y: 10 },
    Place { x: 10, y: height - 10 },
    Place { x: width - 10, y: height - 10 },
  ]
  var found = List<Size>()
  Bins(places).find_close(places[0], edit found)
  expect found.sorted() == [0, 1, 3, 4]
}
