import shading { vec2 }
import ../physics/solver { Solver }
import ../physics/universe { Universe }
import ../rules/space { cell_at }
import ./brushes

// The mean density along a line from (200, 100) to (300, 100), halfway to today.
fn density_after_stroke(depth: F32) -> F32 {
  var imprint = Imprint.blank()
  brushes.stroke(edit imprint, vec2(190, 100), vec2(310, 100), depth)
  var universe = Universe(Rippler(1).ripples(imprint), Solver(), :ours)
  for _ in 0..80 { universe.advance() }

  density = solver.density_of(universe.matter.places)
  List.filled_by(700, k => density[cell_at(200 + k % 100, 97 + k / 100)]).sum() / 700
}

test "gathering grows a filament, and spreading grows a void" {
  set_time_limit(120s)
  expect density_after_stroke(1) > 1.6
  expect 0.7 < density_after_stroke(0) < 1.3
  expect density_after_stroke(-1) < 0.55
}

test "the mist stays nearly even, however long it's rubbed" {
  var imprint = Imprint.blank()
  for _ in 0..200 { brushes.dab(edit imprint, vec2(50, 50), 1) }
  ripples = Rippler(1).ripples(imprint)
  expect ripples.all(ripple => ripple.abs() < 0.4)
  expect ripples.sum(ripple => F64(ripple.abs())) / F64(ripples.size) < 0.06
}
