import ../geometry/packing { pack }
import ../physics/expansion { today }
import ../physics/solver { Solver }
import ../physics/universe { Universe }
import ../rules/imprint { Imprint }
import ../rules/matter { Matter }
import ./brushes
import ./mist { Rippler }
import ./score { Score }

fn coverage_after_stroke(shape: Shape, depth: F32) -> Int {
  var imprint = Imprint.blank(), at = shape.outline()[0]
  for point in shape.outline() { at = brushes.stroke(edit imprint, at, point, depth) }
  var universe = Universe(Rippler(2).ripples(imprint), Solver(), :ours)
  for _ in 0..today { universe.advance() }
  Score(shape, universe.matter.places.map(pack)).percent()
}

test "one stroke along a shape grows most of it" {
  set_time_limit(5m)
  for shape in Shape.all { expect coverage_after_stroke(shape, 1) >= 60 }
}

test "chance alone covers little of a shape, and even matter none of it" {
  set_time_limit(5m)
  expect coverage_after_stroke(:heart, 0) < 40
  expect Score(:heart, Matter.even().places.map(pack)).covered() == 0
}
