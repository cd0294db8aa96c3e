import ../history/snapshot { pack }
import ../rules/matter { Matter, home }

test "a dot is covered by one speck more than the mean, anywhere in its 9 by 9 cells" {
  // The star's first dot is its top tip, in the cell at (256, 36).
  for (x, y, is_inside) in [
    (252, 32, true),
    (260, 40, true),
    (251, 36, false),
    (261, 36, false),
    (256, 31, false),
    (256, 41, false),
  ] {
    var places = Matter.even().places.map(pack)
    places[0] = pack(home(cell_at(x, y)))
    expect Score(:star, places).dots[0].is_covered == is_inside
  }
}
