import math { tau }
import ../rules/space { Place, cell_at, columns, rows }

fn run(take ripples: List<F32>, ticks: Int, gravity: Gravity = :ours) -> Universe {
  var universe = Universe(ripples, Solver(), gravity)
  for _ in 0..ticks { universe.advance() }
  universe
}

fn density_at(universe: Universe, x: Int, y: Int) -> F64 {
  F64(solver.density_of(universe.matter.places)[cell_at(x, y)])
}

// A lump that's a tenth denser than the rest, just inside the top left corner.
fn lump_by_the_corner() -> List<F32> {
  var ripples = List.filled(columns * rows, F32(0))
  for y in -30..=30 {
    for x in -30..=30 {
      ripples[cell_at(x + 3, y + 2)] = 0.1 * (F32(x * x + y * y) / -150).exp()
    }
  }

  ripples
}

test "perfectly even matter stays where it is" {
  expect run(List.filled(columns * rows, 0), 3).matter.places == Matter.even().places
}

// This is the textbook rate, so it checks gravity's pull against the expansion.
test "a faint ripple grows in step with the size of young space" {
  ripples =
    List.filled_by(columns * rows, node => F32(0.01 * (tau * F64(node % 128) / 128.0).cos()))
  expect density_at(run(ripples, 0), 128, 9).is_near(1.01, 0.0002)

  // By the twelfth tick, space is 4.675 times as large.
  later = run(ripples, 12)
  expect (density_at(later, 128, 9) - density_at(later, 64, 9)).is_near(0.0935, 0.002)
}

test "under Half and Double, specks set off as under Ours, and gain half and twice the momentum" {
  (start, ours) = (run(lump_by_the_corner(), 0), run(lump_by_the_corner(), 1))
  speck = cell_at(12, 2)
  our_gain = (ours.momenta[speck] - start.momenta[speck]).x
  expect our_gain < 0
  for (gravity, ratio) in [(Gravity.half, 0.5), (Gravity.double, 2.0)] {
    other = run(lump_by_the_corner(), 1, gravity: gravity)
    expect other.matter.places == ours.matter.places
    expect F64((other.momenta[speck] - start.momenta[speck]).x / our_gain).is_near(ratio, 1e-4)
  }
}

test "a lump draws matter in across the edges, and no momentum comes from nowhere" {
  set_time_limit(120s)
  universe = run(lump_by_the_corner(), 70)
  expect density_at(universe, 3, 2) > 20.0

  // This speck began in the opposite corner.
  step = universe.matter.places[columns * rows - 1].step_to(Place { x: 0, y: 0 })
  expect -5 * units_per_cell < step.x < 0 and -5 * units_per_cell < step.y < 0

  motion = universe.momenta.sum(momentum => F64(momentum.length()))
  expect universe.momenta.sum(momentum => F64(momentum.x)).abs() < motion * 1e-4
  expect universe.momenta.sum(momentum => F64(momentum.y)).abs() < motion * 1e-4
}
