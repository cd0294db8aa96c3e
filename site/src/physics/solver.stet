// Works out gravity's pull, by the particle-mesh method. The specks are weighed on a mesh, the
// mesh's potential is found by Fourier transform, and each speck is pulled down its slope.
import shading { Vec2, vec2 }
import ../rules/space { Place, cell_at, columns, rows, units_per_cell }
import ./fourier { Filter }

pub type Solver { poisson: Filter }

// The pull at each node of the mesh. A node is a cell's top left corner.
pub type Pull { at_nodes: List<Vec2> }

pub fn Solver.new() -> Solver {
  Solver { poisson: Filter(frequency => -1.0 / frequency.powi(2)) }
}

// Only differences in density pull, so it doesn't matter what the field's mean is.
pub fn Solver.pull_of(self, take density: List<F32>) -> Pull {
  potential = @poisson.apply(density)
  at_nodes = List.filled_by(columns * rows, node => {
    (x, y) = (node % columns, node / columns)
    vec2(
      potential[cell_at(x - 1, y)] - potential[cell_at(x + 1, y)],
      potential[cell_at(x, y - 1)] - potential[cell_at(x, y + 1)],
    ) * 0.5
  })

  Pull { at_nodes }
}

// The number of specks at each node.
pub fn density_of(places: [Place]) -> List<F32> {
  var density = List.filled(columns * rows, F32(0))
  for place in places {
    for share in shares_of(place) { density[share.node] += share.weight }
  }

  density
}

pub fn Pull.at(self, place: Place) -> Vec2 {
  var pull: Vec2 = Vec2.zero()
  for share in shares_of(place) { pull += @at_nodes[share.node] * share.weight }
  pull
}

data Share { node: Int, weight: F32 }

// A place is shared among the four nodes around it. Weighing and pulling use the same shares, which
// is why no speck pulls itself.
inline fn shares_of(place: Place) -> [Share; 4] {
  (x, y) = (place.x / units_per_cell, place.y / units_per_cell)
  right = F32(place.x % units_per_cell) / units_per_cell
  down = F32(place.y % units_per_cell) / units_per_cell
  [
    Share { node: cell_at(x, y), weight: (1 - right) * (1 - down) },
    Share { node: cell_at(x + 1, y), weight: right * (1 - down) },
    Share { node: cell_at(x, y + 1), weight: (1 - right) * down },
    Share { node: cell_at(x + 1, y + 1), weight: right * down },
  ]
}
