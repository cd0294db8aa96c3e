// A place packed into 32 bits, which is how it's sent to the page and the GPU.
import shading { Vec2, vec2 }
import ../rules/space { Place, units_per_cell }

// A packed place is rounded to this many units, which is far less than a pixel.
const grain = 256
const grains_per_cell = units_per_cell / grain

pub fn pack(place: Place) -> u32 {
  claim result % 65_536 == place.x / 256 and result / 65_536 == place.y / 256

  (u32(place.y / grain) << 16) | u32(place.x / grain)
}

pub fn place_of(packed: u32) -> Place {
  claim pack(result) == packed

  Place { x: Int(packed & 0xffff) * grain, y: Int(packed >> 16) * grain }
}

// The place in cells.
pub fn unpack(packed: u32) -> Vec2 {
  vec2(F32(packed & 0xffff), F32(packed >> 16)) / F32(grains_per_cell)
}

expect unpack(pack(Place { x: space.width - 256, y: 81_920 })) == vec2(511.9921875, 2.5)

// Where a speck at this place is drawn, in cells. The page only has its place packed.
pub fn as_drawn(place: Place) -> Vec2 { unpack(pack(place)) }

test "a place is unpacked to within a 128th of a cell of where it was" (place: Place) {
  seen = as_drawn(place)
  expect 0.0 <= F64(place.x) / 32_768.0 - F64(seen.x) < 1.0 / 128.0
  expect 0.0 <= F64(place.y) / 32_768.0 - F64(seen.y) < 1.0 / 128.0
}
