// How well today's web has followed a shape.
import shading { Vec2, vec2 }
import ../geometry/packing { place_of, unpack }
import ../rules/matter { birthplace }
import ../rules/space { cell_at, columns, rows, units_per_cell }
import ./shapes { Shape }

// The web covers a dot if there's more matter than the mean within this many cells of it.
const leeway = 4

// `drift` is how far the specks that began around the dot have moved, in cells.
pub data Dot { place: Vec2, is_covered: Bool, drift: Vec2 }

// The figures are counted from the same dots that are drawn, so the two can't disagree.
pub data Score { dots: List<Dot> }

// `places` has each speck's place today, packed.
pub fn Score.new(shape: Shape, places: [u32]) -> Score {
  var counts = List.filled(columns * rows, 0)
  for packed in places { counts[cell_of(unpack(packed), 0, 0)] += 1 }
  Score {
    dots: shape.outline().map(place => {
      cells = cells_around(place)
      Dot {
        place,
        is_covered: cells.sum(cell => counts[cell]) > cells.size,
        drift: drift_of(cells, places),
      }
    }),
  }
}

pub fn Score.covered(self) -> Int { @dots.count(dot => dot.is_covered) }

pub fn Score.percent(self) -> Int { @covered() * 100 / @dots.size }

pub fn Dot.has_arrow(self) -> Bool { not @is_covered and @drift.length() >= 1 }

// Matter that's gathered here should drift onto the dot.
pub fn Dot.tail(self) -> Vec2 { @place - @drift }

// A speck has the number of the cell that it began in.
fn drift_of(specks: [Size], places: [u32]) -> Vec2 {
  moves = specks.map(speck => birthplace(speck).step_to(place_of(places[speck])))
  vec2(F32(moves.sum(move => Int(move.x))), F32(moves.sum(move => Int(move.y))))
    / F32(specks.size * units_per_cell)
}

// The cells that a dot is scored on.
fn cells_around(place: Vec2) -> List<Size> {
  var cells = List<Size>()
  for down in -leeway..=leeway {
    for across in -leeway..=leeway { cells.push(cell_of(place, across, down)) }
  }

  cells
}

fn cell_of(place: Vec2, across: Int, down: Int) -> Size {
  cell_at(place.x.to_int_clamped() + across, place.y.to_int_clamped() + down)
}
