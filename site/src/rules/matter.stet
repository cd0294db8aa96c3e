// All the matter that there is. A speck is known by its position in the list, which never changes,
// so it can be followed through time. Other modules can only move the specks.
import ./space { Place, Step, columns, rows, units_per_cell }

pub const speck_count = columns * rows

pub type Matter { pub readonly places: List<Place> }
  // No speck is ever made or lost.
  claim @places.size == speck_count

// Perfectly even matter, with a speck in the middle of each cell, in rows from the top.
pub fn Matter.even() -> Matter { Matter { places: List.filled_by(speck_count, birthplace) } }

// Where a speck is before any ripple has moved it.
pub fn birthplace(speck: Int) -> Place {
  require 0 <= speck < speck_count

  Place {
    x: speck % columns * units_per_cell + units_per_cell / 2,
    y: speck / columns * units_per_cell + units_per_cell / 2,
  }
}

pub fn Matter.move(edit self, steps: [Step]) {
  require steps.size == speck_count
  claim every speck in 0..speck_count { @places[speck] == (old @places)[speck].moved(steps[speck]) }

  for speck in 0..speck_count { @places[speck] = @places[speck].moved(steps[speck]) }
}
