import shading { vec2 }

fn knot_at(id: Int, x: F32, y: F32) -> Knot {
  Knot { id, size: 100, center: vec2(x, y), radius: 1, has_just_merged: false }
}

test "a ring follows its own knot, through an edge too, and goes when the knot does" {
  earlier = [knot_at(4, 511, 1), knot_at(5, 300, 60), knot_at(6, 100, 100)]
  later = [knot_at(6, 104, 100), knot_at(7, 300, 60), knot_at(4, 3, 253)]
  expect around_knots(earlier, later, 0.25).map(ring => ring.center)
    == [vec2(512, 0), vec2(101, 100)]
}
