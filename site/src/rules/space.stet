// Space is a rectangle whose opposite edges are joined. Places in it are whole numbers of units,
// and the units stretch as space expands, so a speck that's only carried along keeps its place.

// Space is ruled into square cells, and begins with one speck in each.
pub const columns = 512
pub const rows = 256
pub const units_per_cell = 32_768

pub const width = columns * units_per_cell
pub const height = rows * units_per_cell

pub type Across = Int where 0 <= it < width
pub type Down = Int where 0 <= it < height

pub data Place { x: Across, y: Down }
pub data Step { x: i32, y: i32 }

// A cell's position in a list of all of them, in rows from the top. x and y may be past an edge.
pub inline fn cell_at(x: Int, y: Int) -> Size { y.floor_mod(rows) * columns + x.floor_mod(columns) }

pub fn Place.moved(self, step: Step) -> Place {
  // The whole step is taken, give or take whole laps of space.
  claim (@x + step.x - result.x) % width == 0
  claim (@y + step.y - result.y) % height == 0

  Place { x: (@x + step.x).floor_mod(width), y: (@y + step.y).floor_mod(height) }
}

// The shortest step to another place, which may cross an edge.
pub fn Place.step_to(self, other: Place) -> Step {
  claim @moved(result) == other
  claim -width / 2 <= result.x < width / 2 and -height / 2 <= result.y < height / 2

  Step {
    x: i32((other.x - @x + width / 2).floor_mod(width) - width / 2),
    y: i32((other.y - @y + height / 2).floor_mod(height) - height / 2),
  }
}
