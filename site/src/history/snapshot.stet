// What the page keeps of each tick, so that the clock can run either way without working it out
// again.
import shading { Vec2, vec2 }
import ../rules/space { Place, units_per_cell }
import ./knots { Knot }

// A packed place is rounded to this many units, which is far less than a pixel.
const grain = 256
const grains_per_cell = units_per_cell / grain

// `places` has each speck's place, packed, and `cluster_of` the number of its cluster. `knots` is
// in the order of those numbers.
pub data Snapshot {
  places: List<u32>,
  cluster_of: List<i16>,
  knots: List<Knot>,
  mergers_so_far: Int,
}

pub fn pack(place: Place) -> u32 {
  claim result % 65_536 == place.x / 256 and result / 65_536 == place.y / 256

  (u32(place.y / grain) << 16) | u32(place.x / grain)
}

pub fn place_of(packed: u32) -> Place {
  claim pack(result) == packed

  Place { x: Int(packed & 0xffff) * grain, y: Int(packed >> 16) * grain }
}

// The place in cells.
pub fn unpack(packed: u32) -> Vec2 {
  vec2(F32(packed & 0xffff), F32(packed >> 16)) / F32(grains_per_cell)
}

expect unpack(pack(Place { x: space.width - 256, y: 81_920 })) == vec2(511.9921875, 2.5)

test "a place is unpacked to within a 128th of a cell of where it was" (place: Place) {
  seen = unpack(pack(place))
  expect 0.0 <= F64(place.x) / 32_768.0 - F64(seen.x) < 1.0 / 128.0
  expect 0.0 <= F64(place.y) / 32_768.0 - F64(seen.y) < 1.0 / 128.0
}
