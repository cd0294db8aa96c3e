// What visitors have pressed into the young universe: a depth for each cell, which is above zero
// where they've gathered matter and below it where they've spread it.
import ./space { columns, rows }

pub const deepest = 1000

// However long anyone rubs, the ripples stay faint.
pub type Depth = i16 where -deepest <= it <= deepest
pub type Percent = Int where 0 <= it <= 100

pub data Imprint { depths: List<Depth> } where depths.size == columns * rows

pub fn Imprint.blank() -> Imprint { Imprint { depths: List.filled(columns * rows, 0) } }

// Takes one cell part of the way toward a depth.
pub fn Imprint.press(edit self, cell: Size, toward: Depth, firmness: Percent) {
  require cell < columns * rows
  spec before = old @depths[cell]
  claim min(before, toward) <= @depths[cell] <= max(before, toward)
  claim if firmness == 100 { @depths[cell] == toward }
  claim every other in 0..@depths.size { other == cell or @depths[other] == (old @depths)[other] }

  depth = Int(@depths[cell])
  @depths[cell] = i16(depth + (toward - depth) * firmness / 100)
}
